import server/scenarios { TestClient, wait }
import ./layout { NewTank }
import ./main { play }
import ./people { id_of }
import ./team {
  Team, confirm, lay_out, new_team, remove_tanks, report_fault, report_working, take_claim,
  working_team,
}

with scenarios

fn gains(person: TestClient) -> List<Int> {
  person.send(Server.board.overview()).repairs.map(repair => repair.gain)
}

fn count(person: TestClient) -> Int { person.send(Server.board.overview()).complete.size }

test "a tank that nobody has reported on completes nothing, and isn't ranked" {
  play(() => {
    team = new_team()
    lay_out(team, tanks: 7)
    report_working(team.ana, [45, 46, 54, 55, 56, 64])
    board = team.observer.send(Server.board.overview())
    expect board.complete.is_empty() and board.possible.size == 1 and board.repairs.is_empty()
    report_working(team.ana, [65])
    expect count(team.observer) == 1
  })
}

test "a claimed repair adds nothing, to the count or to its neighbor's gain, until it's confirmed" {
  play(() => {
    team = working_team(tanks: 37, down: [55, 56])
    expect count(team.bo) == 9 and gains(team.bo) == [10, 3, 3]

    take_claim(team.ana, [55])
    expect count(team.bo) == 9 and gains(team.bo) == [10, 3, 3]
    expect team.bo.send(Server.board.overview()).claimed_gain == 3

    confirm(team.ana, 55)
    expect count(team.bo) == 12 and gains(team.bo) == [7]
  })
}

test "two claims on a pair are worth what the pair is, and an unclaimed neighbor isn't included" {
  play(() => {
    team = working_team(tanks: 37, down: [54, 55, 56])
    take_claim(team.ana, [55])
    take_claim(team.bo, [56])
    promised = team.bo.send(Server.board.overview()).claimed_gain
    expect promised == 6 and count(team.bo) == 6

    confirm(team.ana, 55)
    confirm(team.bo, 56)
    expect count(team.bo) == 12
  })
}

// ## Where today's routes start

fn last_repair(team: Team, name: Str) -> Int? {
  (id, shown) = (id_of(team.coordinator, name), team.observer.send(Server.board.overview()))
  shown.last_repairs.first_where(it => it.technician_id == id)?.number
}

test "a person's last repair is the latest that they confirmed, whatever has happened to others" {
  play(() => {
    team = working_team(tanks: 7, down: [45, 54, 55, 56])
    take_claim(team.ana, [54, 55])
    take_claim(team.bo, [56])
    expect last_repair(team, "ana") is none

    for number in [55, 54] { confirm(team.ana, number) }
    confirm(team.bo, 56)
    report_working(team.ana, [45])
    report_fault(team.bo, [54], :battery)
    expect last_repair(team, "ana") == 54 and last_repair(team, "bo") == 56
  })
}

test "a last repair lasts until midnight at the observatory" {
  play(() => {
    team = working_team(tanks: 7, down: [55])
    take_claim(team.ana, [55])
    confirm(team.ana, 55)

    // A scene starts just after six in the morning there.
    wait(17h + 50m)
    expect last_repair(team, "ana") == 55
    wait(10m)
    expect last_repair(team, "ana") is none
  })
}

test "there's no last repair once its tank is removed, even if another is given its number" {
  play(() => {
    team = working_team(tanks: 7, down: [54, 55])
    take_claim(team.ana, [54, 55])
    for number in [54, 55] { confirm(team.ana, number) }
    remove_tanks(team.coordinator, [55])
    expect last_repair(team, "ana") is none
    team.coordinator.send(Server.layout.add(NewTank { number: 55, name: "New", column: 9, row: 9 }))
    expect last_repair(team, "ana") is none
  })
}
