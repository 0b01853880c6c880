// Pairs and longer trips, in the array of 37 that board.tests describes.
import test_tabs { BrowserTab, css }
import server/scenarios
import ../main { play }
import ../team { take_claim, tank, working_team }

with scenarios, test_tabs

fn outlook(tab: BrowserTab) -> Text { copy tab.texts(css(".outlook p"))[0] }

test "a technician opens a pair from the ranking, and claims both" {
  play(() => {
    team = working_team(tanks: 37, down: [55, 56])
    tab = team.bo.open_tab("/")
    tab.click(css(".repairs strong", text: "T55 + T56"))
    expect outlook(tab)
      == "This trip would restore 10 hexagons. That includes 4 that no single repair would."
    expect tab.texts(css(".stops .worth")) == ["3 alone", "3 alone"]
    expect tab.count(css(".tile.restored")) == 10

    tab.click("Claim both")
    tab.click("Claim")
    expect tab.texts(css(".stops .badge")) == ["You, today", "You, today"]
    expect tab.texts(css(".figures dd"))
      == ["9 of 19", "35 of 37", "2", "2 worth +10 once confirmed"]
  })
}

// Three tanks that all touch are in 12 hexagons. Each has 2 to itself, each two share 1, and all
// three are in the other 3.
test "a trip grows by the map or by a suggestion, and counts each hexagon once" {
  play(() => {
    tab = working_team(tanks: 37, down: [55, 56, 65]).ana.open_tab("/?tank=55")
    tab.click("Plan a trip with others")
    expect outlook(tab) == "This trip would restore 2 hexagons."
    expect tab.texts(css(".additions .worth")) == ["3 more", "3 more"]

    tab.click("T56 (56), down")
    expect tab.texts(css(".outlook .gain")) == ["+5"]
      and tab.texts(css(".additions .worth")) == ["7 more"]
    tab.click("Add T65")
    expect tab.texts(css(".outlook .gain")) == ["+12"] and tab.address() == "/?trip=55-56-65"
    tab.click("Take out T55")
    expect tab.texts(css(".stops a")) == ["T56", "T65"]
  })
}

test "finding a tank takes it off the trip, and one that works opens in the trip's place" {
  play(() => {
    tab = working_team(tanks: 61, down: [54, 55, 56]).ana.open_tab("/?trip=54-55-56")
    tab.type("Find a tank", "T55")
    tab.press_in("Find a tank", "enter")
    expect tab.texts(css(".stops a")) == ["T54", "T56"] and tab.address() == "/?trip=54-56"

    tab.type("Find a tank", "T65")
    tab.press_in("Find a tank", "enter")
    expect tab.address() == "/?tank=65" and tab.count(css(".stops")) == 0
    expect tab.has_text(css(".side-panel h2"), "T65")
  })
}

test "only the free half of a pair is offered, and an observer is offered neither" {
  play(() => {
    team = working_team(tanks: 37, down: [55, 56])
    take_claim(team.ana, [55])
    expect team.observer.open_tab("/?trip=55-56").count(css(".side-panel button.primary")) == 0
    tab = team.bo.open_tab("/?trip=55-56")
    tab.click("Claim T56")
    tab.click("Claim")
    expect tank(team.bo, 55).visit?.holder == "ana" and tank(team.bo, 56).visit?.holder == "bo"
  })
}

test "an address with repeats, working tanks or nonsense in it adds nothing" {
  play(() => {
    tab = working_team(tanks: 37, down: [55]).ana.open_tab("/?trip=55-55-56-x-7")
    expect tab.texts(css(".stops a")) == ["T55"]
      and outlook(tab) == "This trip would restore 7 hexagons."
  })
}

test "a tank lists the pairs that it's in" {
  play(() => {
    tab = working_team(tanks: 37, down: [54, 55, 56, 28]).ana.open_tab("/?tank=55")
    expect tab.texts(css(".pairs a")) == ["With T54", "With T56"]
    expect tab.texts(css(".pairs .worth")) == ["6 hexagons", "6 hexagons"]
    tab.click("With T56")
    expect tab.texts(css(".stops a")) == ["T55", "T56"]
  })
}

test "the suggestions are the unclaimed repairs that add most, best first" {
  play(() => {
    team = working_team(tanks: 37, down: [28, 55, 56, 82])
    take_claim(team.bo, [82])
    tab = team.ana.open_tab("/?trip=55")
    expect tab.texts(css(".additions .worth")) == ["7 more", "1 more"]
    expect tab.is_visible("Add T28") and not tab.is_visible("Add T82")
  })
}

test "each stop has its own gain" {
  play(() => {
    tab = working_team(tanks: 37, down: [55, 56, 58]).ana.open_tab("/?trip=55-56")
    expect tab.texts(css(".stops .worth")) == ["3 alone", "2 alone"]
  })
}
