import calls { Seen }
import server/scenarios { TestClient }
import ./main { play }
import ./team { lay_out, new_team, report_working, take_claim, tank, working_team }
import ./visits

with scenarios

fn gains(person: TestClient) -> List<Int> {
  person.send(Server.board.overview()).repairs.map(repair => repair.gain)
}

fn count(person: TestClient) -> Int { person.send(Server.board.overview()).complete.size }

test "a tank that nobody has reported on completes nothing, and isn't ranked" {
  play(() => {
    team = new_team()
    lay_out(team, 1)
    report_working(team.ana, [45, 46, 54, 55, 56, 64])
    board = team.observer.send(Server.board.overview())
    expect board.complete.is_empty() and board.possible.size == 1 and board.repairs.is_empty()
    report_working(team.ana, [65])
    expect count(team.observer) == 1
  })
}

test "a claimed repair adds nothing, to the count or to its neighbor's gain, until it's confirmed" {
  play(() => {
    team = working_team(down: [55, 56])
    expect count(team.bo) == 9 and gains(team.bo) == [10, 3, 3]

    take_claim(team.ana, [55])
    expect count(team.bo) == 9 and gains(team.bo) == [10, 3, 3]
    expect team.bo.send(Server.board.overview()).claimed_gain == 3

    team.ana.send(Server.visits.confirm(Seen.of(tank(team.ana, 55)), ""))
    expect count(team.bo) == 12 and gains(team.bo) == [7]
  })
}

test "two claims on a pair are worth what the pair is, and an unclaimed neighbor isn't included" {
  play(() => {
    team = working_team(down: [54, 55, 56])
    take_claim(team.ana, [55])
    take_claim(team.bo, [56])
    promised = team.bo.send(Server.board.overview()).claimed_gain
    expect promised == 6 and count(team.bo) == 6

    team.ana.send(Server.visits.confirm(Seen.of(tank(team.ana, 55)), ""))
    team.bo.send(Server.visits.confirm(Seen.of(tank(team.bo, 56)), ""))
    expect count(team.bo) == 12
  })
}
