// The logbook's screen, in the array of 37 that board.tests describes.
import calls { Edit, Seen }
import test_tabs { BrowserTab, css }
import server/scenarios { wait }
import ../../share/tank_fields { TankNumber }
import ../layout { Placement }
import ../logbook
import ../main { play }
import ../people { id_of }
import ../tanks
import ../team { new_team, remove_tanks, report_fault, report_working, take_claim, working_team }

with scenarios, test_tabs

test "the logbook says who did what, newest first, and goes on to older entries" {
  play(() => {
    team = working_team(tanks: 37, down: [55, 56])
    take_claim(team.bo, [55])
    tab = team.observer.open_tab("/logbook")
    expect tab.texts(css(".entries .what"))[..3] == [
      "bo claimed T55 for Mar 2.",
      "ana reported T55 and T56 down: battery.",
      "ana reported 37 tanks working.",
    ]
    expect tab.texts(css(".entries .badge")) == ["−10 hexagons", "+19 hexagons"]
    tab.click("Older entries")
    expect tab.count(css(".entries li")) == 10 and not tab.is_visible("Older entries")
  })
}

test "each day's bar is as high as its count" {
  play(() => {
    team = working_team(tanks: 37, down: [55])
    wait(48h)
    report_working(team.ana, [55])
    wait(24h)
    report_fault(team.ana, [55, 56], :battery)

    tab = team.observer.open_tab("/logbook")
    bars = [1, 2, 3, 4].map(day => ".trend li:nth-child({day})")
    expect bars.map(bar => tab.name_of(css(bar)))
      == ["Mar 1: 12", "Mar 2: 12", "Mar 3: 19", "Mar 4: 9"]
    expect bars.map(bar => tab.attribute(css("{bar} .bar"), "style") else "")
      == ["height: 63%;", "height: 63%;", "height: 100%;", "height: 47%;"]
    expect tab.texts(css(".trend .value")) == ["12", "19", "9"]
  })
}

test "a new logbook is empty" {
  play(() => {
    expect new_team().observer.open_tab("/logbook").is_visible("Nothing has been recorded yet.")
  })
}

test "a real tank doesn't inherit the past of the sample tank that had its number" {
  play(() => {
    team = new_team()
    team.coordinator.send(Server.layout.load_sample())
    report_fault(team.ana, [101], :battery)
    team.coordinator.send(Server.layout.remove(Seen.of(team.coordinator.send(Server.tanks.list()))))
    _ = team.coordinator.send(Server.layout.add_list("number,name,column,row\n101,Alba,0,0"))

    tab = team.observer.open_tab("/?tank=101")
    expect tab.texts(css(".entries .what")) == ["Coordinator added it."]
    tab.click("Logbook")
    expect tab.is_visible("ana reported Puma Azul down: battery.")
    expect tab.texts(css(".entries a")) == ["Alba", "209 tanks", "209 tanks"]
  })
}

// ## Opening an entry about many tanks

// Each row's number and name.
fn listed(tab: BrowserTab) -> List<Text> {
  tab.texts(css("tbody tr > *")).chunks(2).map(cells => cells.join(" "))
}

test "a removal of five tanks can be opened, and none leads to a tank that has its number now" {
  play(() => {
    team = working_team(tanks: 7)
    remove_tanks(team.coordinator, [64, 46, 54, 65, 56])
    _ = team.coordinator.send(Server.layout.add_list("number,name,column,row\n46,Alba,1,-1"))

    tab = team.observer.open_tab("/logbook")
    tab.click("5 tanks")
    expect tab.is_visible("Coordinator removed 5 tanks.")
    expect listed(tab) == ["46 T46", "54 T54", "56 T56", "64 T64", "65 T65"]
    expect tab.count(css("tbody a")) == 0
  })
}

test "an entry opens from a tank's history too, and a renamed tank has the name that it had" {
  play(() => {
    team = working_team(tanks: 7)
    was = Placement { name: "T45", column: 0, row: -1 }
    _ = team.coordinator.send(Server.layout.update(45, Edit.of(was, Placement {
      ..was,
      name: "Alba",
    })))

    tab = team.observer.open_tab("/?tank=55")
    tab.click("it and 6 others")
    expect listed(tab)[0] == "45 T45" and tab.count(css("tbody a")) == 7
    tab.click("T45")
    expect tab.address() == "/?tank=45"
    tab.visit("/logbook/nonsense")
    expect tab.is_visible("There's no such entry in the logbook.")
  })
}

test "a paste of 1,801 tanks is one short entry, and each can be read on a phone" {
  set_time_limit(5m)
  play(() => {
    team = new_team()
    lines = List.filled_by(1801, i => "{1801 - i},{"Ñ".repeat(35)}{1801 - i},{i % 50},{i / 50}")
    _ = team.coordinator.send(Server.layout.add_list("number,name,column,row\n{lines.join("\n")}"))
    expect team.observer.post_call(Server.logbook.page(none)).body.size < 1000

    tab = team.observer.open_tab("/logbook")
    tab.resize(390, 800)
    expect tab.texts(css(".entries .what")) == ["Coordinator added 1,801 tanks."]
    tab.click("1,801 tanks")
    var read = listed(tab)
    while tab.is_enabled("Next page") {
      tab.click("Next page")
      read.extend(listed(tab))
    }

    expect read == List.filled_by(1801, i => "{i + 1} {"Ñ".repeat(35)}{i + 1}")
    tab.type(css("input[type=search]"), "1234")
    expect listed(tab) == [read[1233]]
    name = tab.bounding_box(css("tbody a"))
    expect name.x + name.width <= 390.0
  })
}

type Numbers = List<TankNumber> where 4 <= it.size <= 12 and Set.of(it).size == it.size

test "every entry about more than three tanks lists them by number, as they were named" (
  numbers: Numbers,
) {
  set_time_limit(5m)
  play(() => {
    team = new_team()
    (office, chosen) = (team.coordinator, numbers.map(number => Int(number)))
    lines = List.filled_by(chosen.size, i => "{chosen[i]},Tank {i},{i},0")
    _ = office.send(Server.layout.add_list("number,name,column,row\n{lines.join("\n")}"))
    report_working(team.ana, chosen)
    report_fault(team.ana, chosen, :battery)
    take_claim(team.ana, chosen)
    office.send(Server.people.set_role(id_of(office, "ana"), :observer))
    remove_tanks(office, chosen[1..] + chosen[..1])
    _ = office.send(Server.layout.add_list("number,name,column,row\n{chosen[0]},Newcomer,0,0"))

    expected = chosen.sorted().map(number => "{number} Tank {chosen.find(number) else never}")
    tab = team.observer.open_tab("/logbook")
    for place in 2..=7 {
      tab.click(css(".entries li:nth-child({place}) a"))
      expect listed(tab) == expected and tab.count(css("tbody a")) == 0
      tab.back()
    }
  })
}
