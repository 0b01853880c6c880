// The board, as a person sees it. Unless a test says otherwise, the array has 37 tanks in three
// rings round number 55, and so 19 hexagons.
import test_tabs { css }
import server/scenarios { becomes_true }
import ../main { play }
import ../team { claiming, report_down, working_team }

with scenarios, test_tabs

test "the figures and the map agree, and a claim changes neither count" {
  play(() => {
    team = working_team(down: [55, 56, 28])
    team.ana.send(claiming([55]))
    tab = team.observer.open_tab("/")
    expect tab.texts(css(".figures dd"))
      == ["8 of 19", "34 of 37", "3", "1 worth +3 once confirmed"]
    expect tab.count(css(".tile")) == 19 and tab.count(css(".tile.complete")) == 8
    expect tab.count(css(".tank .mark-working")) == 34 and tab.count(css(".tank .mark-down")) == 2
    expect tab.attribute("T55 (55), claimed", "transform") == "translate(0 0)"
    expect tab.attribute("T28 (28), down", "transform") == "translate(90 156)"
  })
}

test "the tiles that go blank are those round the tank that's down" {
  play(() => {
    tab = working_team(down: [28]).observer.open_tab("/")
    expect tab.attribute(css(".tile:not(.complete)"), "transform") == "translate(60 104)"
  })
}

test "an open board follows what others report" {
  play(() => {
    team = working_team()
    tab = team.observer.open_tab("/")
    expect tab.texts(css(".figures dd")) == ["19 of 19", "37 of 37", "0", "0"]
    report_down(team.ana, [55])
    expect becomes_true(15s, () => tab.texts(css(".figures dd"))[0] == "12 of 19")
  })
}
