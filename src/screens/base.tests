// Setting the base under Layout, and its mark on the maps.
import test_tabs { css }
import server/scenarios { TestClient, wait }
import ../../share/grid { Site }
import ../../share/hexagons { at }
import ../board
import ../main { play }
import ../team { new_team, press, set_base, working_team }

with scenarios, test_tabs

fn base(person: TestClient) -> Site? { person.send(Server.board.overview()).base }

test "the coordinator types the base's site, which has to be one that a tank could have" {
  play(() => {
    team = new_team()
    tab = team.coordinator.open_tab("/layout")
    expect tab.count(css(".base")) == 0
    tab.click("Set the base")
    tab.click("Save base")
    expect tab.count(css(".field-error")) == 2

    tab.type("Column", "201")
    tab.type("Row", "-5")
    tab.click("Save base")
    expect tab.is_visible("Enter a whole number from -200 to 200.") and base(team.ana) is none

    tab.type("Column", "0")
    tab.click("Save base")
    expect base(team.ana) == at(0, -5) and tab.is_visible("Move the base")
    expect tab.attribute(css(".base"), "aria-label") == "Base at column 0, row -5"
  })
}

test "the base is set or moved by picking a free site or a tank, and everyone's map marks it" {
  (target, site) = each(("Free site at column 2, row -1", at(2, -1)), ("T56 (56), down", at(1, 0)))
  is_set = each(false, true)
  play(() => {
    team = working_team(tanks: 7, down: [56])
    if is_set { set_base(team, 0, -2) }
    tab = team.coordinator.open_tab("/layout")
    press(tab, [if is_set { "Move the base" } else { "Set the base" }, target, "Save base"])

    expect base(team.ana) == site and tab.count(css(".tank")) == 7
    watching = team.observer.open_tab("/")
    expect watching.attribute(css(".base"), "aria-label") == "Base at {site.label()}"

    // The mark doesn't get in the way of what's there.
    watching.click("T56 (56), down")
    expect watching.address() == "/?tank=56"
  })
}

test "a form that was begun before another coordinator moved the base doesn't undo that unasked" {
  is_set = each(false, true)
  play(() => {
    team = working_team(tanks: 7)
    if is_set { set_base(team, 0, -2) }
    tab = team.coordinator.open_tab("/layout")
    tab.click(if is_set { "Move the base" } else { "Set the base" })
    tab.type("Column", "3")
    tab.type("Row", "3")
    set_base(team, 4, 4)
    wait(5s)
    tab.click("Save base")
    expect base(team.ana) == at(4, 4)
  })
}

test "the map takes in a distant base, along with the site for the first tank" {
  play(() => {
    team = new_team()
    set_base(team, 20, 0)
    expect team.coordinator.open_tab("/layout").attribute(css(".array"), "viewBox")
      == "-90 -240 1380 480"
  })
}
