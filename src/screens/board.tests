// The board, as a person sees it. Unless a test says otherwise, the array has 37 tanks in three
// rings round number 55, and so 19 hexagons.
import test_tabs { css }
import server/scenarios { becomes_true, wait }
import ../layout { NewTank }
import ../main { play }
import ../tanks
import ../team { lay_out, march, new_team, report_fault, report_working, take_claim, working_team }

with scenarios, test_tabs

test "the figures and the map agree, and a claim changes neither count" {
  play(() => {
    team = working_team(tanks: 37, down: [55, 56, 28])
    take_claim(team.ana, [55])
    tab = team.observer.open_tab("/")
    expect tab.texts(css(".figures dd"))
      == ["8 of 19", "34 of 37", "3", "1 worth +3 once confirmed"]
    expect tab.count(css(".tile")) == 19 and tab.count(css(".tile.complete")) == 8
    expect tab.count(css(".tank .mark-working")) == 34 and tab.count(css(".tank .mark-down")) == 2
    expect tab.attribute("T55 (55), claimed", "transform") == "translate(0 0)"
    expect tab.attribute("T28 (28), down", "transform") == "translate(90 156)"
  })
}

test "the tiles that go blank are those round the tank that's down" {
  play(() => {
    tab = working_team(tanks: 37, down: [28]).observer.open_tab("/")
    expect tab.attribute(css(".tile:not(.complete)"), "transform") == "translate(60 104)"
  })
}

test "an open board follows what others report" {
  play(() => {
    team = working_team(tanks: 37)
    tab = team.observer.open_tab("/")
    expect tab.texts(css(".figures dd")) == ["19 of 19", "37 of 37", "0", "0"]
    report_fault(team.ana, [55], :battery)
    expect becomes_true(15s, () => tab.texts(css(".figures dd"))[0] == "12 of 19")
  })
}

test "the ranking has each repair's gain, best first, and can be narrowed" {
  play(() => {
    team = working_team(tanks: 37, down: [55, 56, 82])
    take_claim(team.ana, [55], march(4))
    tab = team.bo.open_tab("/")
    expect tab.texts(css(".repairs strong")) == ["T55 + T56", "T55", "T56", "T82"]
    expect tab.texts(css(".repairs .gain")) == ["+10", "+3", "+3", "+1"]
    expect tab.texts(css(".repairs small"))[..2]
      == ["Pair · 3 + 3 apart, and 4 more together", "No. 55 · Battery · down since today"]
    expect tab.texts(css(".repairs .badge")) == ["T55: ana, Thu Mar 4", "ana, Thu Mar 4"]

    tab.click("Hide claimed")
    expect tab.texts(css(".repairs strong")) == ["T55 + T56", "T56", "T82"]
    tab.click("Single tanks")
    expect tab.texts(css(".repairs strong")) == ["T56", "T82"]
    tab.click("Pairs")
    expect tab.texts(css(".repairs strong")) == ["T55 + T56"]
  })
}

test "a pair whose tanks restore nothing apart is marked" {
  play(() => {
    team = new_team()
    lay_out(team, tanks: 7)
    report_working(team.ana, [45, 46, 54, 64, 65])
    report_fault(team.ana, [55, 56], :battery)
    tab = team.ana.open_tab("/")
    expect tab.texts(css(".repairs .gain")) == ["+1", "0", "0"]
    expect tab.texts(css(".repairs .badge")) == ["Only helps together"]
  })
}

test "pointing at a repair lights up the hexagons that it would restore" {
  play(() => {
    tab = working_team(tanks: 37, down: [55, 56, 82]).observer.open_tab("/")
    tab.hover(css(".repairs strong", text: "T55 + T56"))
    expect tab.count(css(".tile.restored")) == 10
    tab.hover(css(".repairs strong", text: "T82"))
    expect tab.attribute(css(".tile.restored"), "transform") == "translate(-60 -104)"
  })
}

test "a claim whose day has passed is marked as overdue" {
  play(() => {
    team = working_team(tanks: 37, down: [55])
    take_claim(team.ana, [55], march(2))
    wait(24h)
    expect team.ana.open_tab("/").texts(css(".repairs .badge")) == ["You, today"]
    wait(24h)
    tab = team.bo.open_tab("/")
    expect tab.texts(css(".repairs .badge")) == ["ana, overdue since yesterday"]
    expect tab.texts(css(".repairs small")) == ["No. 55 · Battery · down 2 days"]
  })
}

test "a long ranking is shown 25 repairs at a time" {
  play(() => {
    team = working_team(tanks: 37)
    numbers = team.ana.send(Server.tanks.list()).map(tank => Int(tank.number))
    report_fault(team.ana, numbers, :battery)
    tab = team.ana.open_tab("/")
    expect tab.count(css(".repairs li")) == 25
    tab.click("Show more (12 left)")
    expect tab.count(css(".repairs li")) == 37
  })
}

test "a large map shows numbers once it's zoomed in, and a search zooms out again" {
  play(() => {
    team = new_team()
    team.coordinator.send(Server.layout.load_sample())
    tab = team.observer.open_tab("/")
    expect tab.count(css(".numbered")) == 0
    tab.click("Zoom in")
    wait(1s)
    expect tab.count(css(".numbered")) == 1
    tab.type("Find a tank", "nandu gris")
    tab.press_in("Find a tank", "enter")
    expect tab.address() == "/?tank=104" and tab.count(css(".numbered")) == 0
  })
}

test "a tank is found by its name, though eight others have that name in theirs" {
  play(() => {
    team = new_team()
    names = "Mariana Susana Juliana Diana Liliana Adriana Silvana Roxana Ana".words().list()
    for i, name in names {
      team.coordinator.send(Server.layout.add(NewTank { number: i + 1, name, column: i, row: 0 }))
    }

    tab = team.ana.open_tab("/")
    tab.type("Find a tank", "Ana")
    tab.press_in("Find a tank", "enter")
    expect tab.address() == "/?tank=9"
  })
}

test "a board that's left open sees a visit become overdue" {
  play(() => {
    team = working_team(tanks: 37, down: [55])
    take_claim(team.ana, [55], march(1))
    tab = team.bo.open_tab("/")
    wait(19h)
    expect tab.texts(css(".repairs .badge")) == ["ana, overdue since yesterday"]
  })
}

test "a pair isn't marked if one of its tanks helps alone" {
  play(() => {
    tab = working_team(tanks: 37, down: [54, 55, 56]).ana.open_tab("/")
    expect tab.is_visible("Pair · 3 + 0 apart, and 3 more together")
    expect tab.count(css(".repairs .badge")) == 0
  })
}

test "of equal gains, the tank that has been down longer comes first" {
  play(() => {
    team = working_team(tanks: 37, down: [82])
    wait(1h)
    report_fault(team.ana, [28], :battery)
    expect team.ana.open_tab("/").texts(css(".repairs strong")) == ["T82", "T28"]
  })
}

test "unreported tanks are counted as neither working nor down" {
  play(() => {
    team = new_team()
    lay_out(team, tanks: 7)
    report_working(team.ana, [45, 46, 54, 55])
    report_fault(team.ana, [56], :battery)
    expect team.ana.open_tab("/").texts(css(".figures dd"))
      == ["0 of 1", "4 of 7", "1 and 2 unreported", "0"]
  })
}
