// The list of claimed visits, in the array of 37 that board.tests describes.
import test_tabs { css }
import server/scenarios
import ../main { play }
import ../team { march, take_claim, tank, working_team }

with scenarios, test_tabs

test "a technician sees their own visits apart from the team's, soonest first" {
  play(() => {
    team = working_team(down: [55, 56, 28, 82, 58])
    take_claim(team.ana, [55], march(9))
    take_claim(team.ana, [56], march(2))
    take_claim(team.bo, [82], march(1))
    tab = team.ana.open_tab("/visits")
    expect tab.texts(css(".my-visits h3")) == ["T56", "T55"]
    expect tab.texts(css(".my-visits .badge")) == ["You, tomorrow", "You, Tue Mar 9"]

    // Tank 58 is down too, and blocks one of the hexagons round 56.
    expect tab.texts(css(".my-visits .gain")) == ["+2", "+3"]
    expect tab.has_text(css(".together"), "Together they'd restore 9 hexagons.")
    expect tab.texts(css(".other-visits h3")) == ["T82"]
      and tab.count(css(".other-visits button")) == 0

    watching = team.observer.open_tab("/visits")
    expect watching.texts(css(".visits h3")) == ["T82", "T56", "T55"]
    expect watching.count(css(".visits button")) == 0
  })
}

test "a technician moves a visit, but not into the past, and then confirms it" {
  play(() => {
    team = working_team(down: [55])
    take_claim(team.ana, [55])
    tab = team.ana.open_tab("/visits")
    tab.click("Change day")
    expect tab.value("Day of the visit") == "2027-03-02"
    tab.type("Day of the visit", "2027-02-28")
    tab.click("Save day")
    expect tab.count(css(".field-error")) == 1 and tank(team.ana, 55).visit?.day == march(2)
    tab.type("Day of the visit", "2027-03-05")
    tab.click("Save day")
    expect tab.is_visible("You, Fri Mar 5")

    tab.click("Confirm repair")
    tab.click("Yes, it's working")
    expect tab.is_visible("T55 is working again.") and tab.count(css(".visits li")) == 0
  })
}
