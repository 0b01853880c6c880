// The list of claimed visits, in the array of 37 that board.tests describes.
import test_tabs { css }
import server/scenarios { anonymous, checkpoint, kill, start, wait }
import ../account { mailed_code, signed_in }
import ../main { play }
import ../people
import ../reset
import ../team {
  confirm, march, press, reschedule, set_base, take_claim, tank, team_with_base, working_team,
}
import ./routes { expect_route, expect_trip }

with scenarios, test_tabs

test "a technician sees their own visits apart from the team's, soonest first" {
  play(() => {
    team = working_team(tanks: 37, down: [55, 56, 28, 82, 58])
    take_claim(team.ana, [55], march(9))
    take_claim(team.ana, [56], march(2))
    take_claim(team.bo, [82], march(1))
    tab = team.ana.open_tab("/visits")
    expect tab.texts(css(".my-visits .stops a")) == ["T56", "T55"]
    expect tab.texts(css(".my-visits .badge")) == ["You, tomorrow", "You, Tue Mar 9"]

    // Tank 58 is down too, and blocks one of the hexagons round 56.
    expect tab.texts(css(".my-visits .gain")) == ["+2", "+3"]
    expect tab.has_text(css(".together"), "Together they'd restore 9 hexagons.")
    expect tab.texts(css(".other-visits .stops a")) == ["T82"]
      and tab.count(css(".other-visits button")) == 0

    watching = team.observer.open_tab("/visits")
    expect watching.texts(css(".visits .stops a")) == ["T82", "T56", "T55"]
    expect watching.count(css(".visits button")) == 0
  })
}

test "a technician moves a visit, but not into the past, and then confirms it" {
  play(() => {
    team = working_team(tanks: 37, down: [55])
    take_claim(team.ana, [55])
    tab = team.ana.open_tab("/visits")
    tab.click("Change day")
    expect tab.value("Day of the visit") == "2027-03-02"
    tab.type("Day of the visit", "2027-02-28")
    tab.click("Save day")
    expect tab.count(css(".field-error")) == 1 and tank(team.ana, 55).visit?.day == march(2)
    tab.type("Day of the visit", "2027-03-05")
    tab.click("Save day")
    expect tab.is_visible("You, Fri Mar 5")

    tab.click("Confirm repair")
    tab.click("Yes, it's working")
    expect tab.is_visible("T55 is working again.") and tab.count(css(".visits li")) == 0
  })
}

// ## Each day's route, in the array of 61 whose base is at column 0, row -5

fn day(position: Int) -> Text { ".visits > li:nth-child({position})" }

test "today's route goes on from the last repair, on the map, for others and after a restart" {
  set_time_limit(2m)
  play(() => {
    team = team_with_base(down: [27, 35, 48, 72])
    tab = team.ana.open_tab("/?trip=72-27-48-35")
    press(tab, ["Claim all 4", "Claim", "Visits"])
    expect_route(tab, day(1), [27, 48, 72, 35], legs: [4, 3, 6, 4, 3], so_far: [3, 8, 13, 20])
    expect tab.texts(css(".route-start")) == ["From the base"]

    tab.click(css(".stops li:first-child button", text: "Confirm repair"))
    tab.click("Yes, it's working")
    expect_route(tab, day(1), [48, 72, 35], legs: [3, 6, 4, 3], so_far: [5, 10, 17])

    kill()
    start([])
    for (person, title) in [(team.bo, "ana, today"), (team.ana, "You, today")] {
      other = person.open_tab("/visits")
      expect_route(other, day(1), [48, 72, 35], legs: [3, 6, 4, 3], so_far: [5, 10, 17])
      other.click("Open on the map: {title}")
      expect_trip(other, [48, 72, 35], legs: [3, 6, 4, 3], so_far: [5, 10, 17])
      expect other.texts(css(".route-start")) == ["From T27 (27), the last repair today"]
      expect other.attribute(css(".route-line"), "points")
        == "30,156 150,52 -120,-104 -60,104 -150,260"
    }

    reschedule(team.ana, 72, march(2))
    tab.reload()
    expect tab.texts(css(".visits h3")) == ["You, today", "You, tomorrow"]
    expect tab.texts(css(".visits .gain")) == ["+12", "+5"]
    expect_route(tab, day(1), [48, 35], legs: [3, 4, 3], so_far: [5, 12])
    expect_route(tab, day(2), [72], legs: [7, 7], so_far: [5])
    tab.click("Open on the map: You, tomorrow")
    expect_trip(tab, [72], legs: [7, 7], so_far: [5])
  })
}

test "today's route keeps up on the map, and keeps its start when it's changed there" {
  play(() => {
    team = team_with_base(down: [27, 35, 48, 72])
    take_claim(team.ana, [27, 35, 48, 72], march(1))
    tab = team.bo.open_tab("/visits")
    tab.click("Open on the map: ana, today")
    confirm(team.ana, 27)
    wait(5s)
    expect_trip(tab, [48, 72, 35], legs: [3, 6, 4, 3], so_far: [5, 10, 17])
    tab.click("Take out T72")
    expect_trip(tab, [48, 35], legs: [3, 4, 3], so_far: [5, 12])
  })
}

test "an overdue day starts from the base, and a day's gain counts only its own repairs" {
  play(() => {
    team = team_with_base(down: [27, 55, 56])
    take_claim(team.ana, [55], march(1))
    take_claim(team.ana, [27, 56], march(2))
    wait(24h)
    confirm(team.ana, 27)
    tab = team.ana.open_tab("/visits")
    expect tab.texts(css(".visits h3")) == ["You, overdue since yesterday", "You, today"]
    expect tab.texts(css(".visits .gain")) == ["+3", "+3"]
    expect_route(tab, day(1), [55], legs: [5, 5], so_far: [3])
    expect_route(tab, day(2), [56], legs: [3, 6], so_far: [3])
  })
}

test "two people who share a name and a day each have their own route" {
  play(() => {
    team = team_with_base(down: [27, 48, 72])
    since = checkpoint()
    team.coordinator.send(Server.people.invite("ana", "other@example.com", :technician))
    anonymous().send(Server.reset.set_password(mailed_code("other", since), "a-password"))
    take_claim(team.ana, [27, 48], march(1))
    take_claim(signed_in("other"), [72], march(1))
    confirm(team.ana, 27)

    tab = team.observer.open_tab("/visits")
    expect tab.texts(css(".visits h3")) == ["ana, today", "ana, today"]
    expect_route(tab, day(1), [48], legs: [3, 7], so_far: [5])
    expect_route(tab, day(2), [72], legs: [7, 7], so_far: [5])
  })
}

test "a repair's form stays open, and about its own tank, when the route is put in a new order" {
  play(() => {
    team = team_with_base(down: [27, 35, 48])
    take_claim(team.ana, [27, 35, 48], march(1))
    tab = team.ana.open_tab("/visits")
    expect tab.texts(css(".stops a")) == ["T27", "T48", "T35"]
    tab.click(css(".stops li:nth-child(2) button", text: "Confirm repair"))
    tab.type("What you did", "New battery")
    set_base(team, 0, 5)
    wait(5s)
    expect tab.texts(css(".stops a")) == ["T35", "T27", "T48"]
    expect tab.value("What you did") == "New battery"
    tab.click("Yes, it's working")
    expect tank(team.bo, 48).status is :working
  })
}
