// Confirming, rescheduling and releasing a claim, when its tank has changed since it was seen.
import test_tabs { css }
import server/scenarios { becomes_true, wait }
import ../../main { play }
import ../../team {
  march, press, release, report_fault, reschedule, take_claim, tank, working_team,
}

with scenarios, test_tabs

test "a confirmation is stopped if a second fault was reported just before its form was opened" {
  play(() => {
    team = working_team(tanks: 37, down: [55])
    take_claim(team.ana, [55])
    tab = team.ana.open_tab("/?tank=55")
    report_fault(team.bo, [55], :water_leak, "It leaks too")
    expect becomes_true(15s, () => tab.count(css(".note")) == 1)
    tab.click("Confirm repair")
    tab.click("Yes, it's working")
    expect tank(team.bo, 55).status is :claimed
  })
}

test "a fault that was reported before someone claimed it doesn't stop their confirmation" {
  play(() => {
    team = working_team(tanks: 7)
    tab = team.ana.open_tab("/?tank=55")
    report_fault(team.bo, [55], :battery)
    wait(5s)
    press(tab, ["Claim this repair", "Claim", "Confirm repair", "Yes, it's working"])

    expect tank(team.bo, 55).status is :working
  })
}

test "a technician's own changes don't stop their next press" {
  play(() => {
    team = working_team(tanks: 37, down: [55])
    tab = team.ana.open_tab("/?tank=55")
    press(tab, ["Claim this repair", "Claim", "Release", "Release claim", "Report working"])

    expect tab.texts(css(".figures dd"))[0] == "19 of 19"
  })
}

test "a claim that's moved to another day while a coordinator is releasing it isn't released" {
  play(() => {
    team = working_team(tanks: 7, down: [55])
    take_claim(team.ana, [55])
    tab = team.coordinator.open_tab("/visits")
    tab.click("Release")
    reschedule(team.ana, 55, march(3))
    wait(5s)

    // The stop has gone to another day's card, and its question has gone with it.
    expect not tab.is_visible("Release claim") and tank(team.ana, 55).visit?.day == march(3)
    press(tab, ["Release", "Release claim"])
    expect tank(team.ana, 55).status is :down
  })
}

test "what was typed about a repair can still be read if its claim is released meanwhile" {
  play(() => {
    team = working_team(tanks: 7, down: [55])
    take_claim(team.ana, [55])
    tab = team.ana.open_tab(each("/?tank=55", "/visits"))
    tab.click("Confirm repair")
    tab.type("What you did", "New battery")
    release(team.coordinator, 55)
    wait(5s)
    expect tab.has_text(css("body"), "New battery")
  })
}
