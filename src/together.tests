// What happens between people, and when the network or the server fails.
import calls { Edit, Seen }
import tasks
import test_tabs { css }
import server/scenarios { anonymous, kill, start, wait }
import ./board
import ./layout { Placement }
import ./logbook
import ./main { play }
import ./people { id_of, invited }
import ./reports
import ./team { as_seen, claiming, take_claim, tank, working_team }
import ./visits

with scenarios

test "four technicians race for one tank, and exactly one holds it" {
  play(() => {
    team = working_team(tanks: 7, down: [55])
    names = ["ana", "bo", "cy", "di"]
    rivals = [team.ana, team.bo, invited("cy", :technician).0, invited("di", :technician).0]
    calls_made = rivals.map(rival => claiming(rival, [55]))
    replies = simulate(only: [], () => tasks.map_index(4, i => rivals[i].post_call(calls_made[i])))

    expect replies.map(reply => reply.status()).sorted() == [200, 403, 403, 403]
    winner = replies.find_where(reply => reply.status() == 200) else never
    expect tank(team.observer, 55).visit?.holder == names[winner]
  })
}

test "of two pairs that share a tank, one is claimed whole and the other not at all" {
  play(() => {
    team = working_team(tanks: 7, down: [54, 55, 56])
    calls_made = [
      (copy team.ana, claiming(team.ana, [54, 55])),
      (copy team.bo, claiming(team.bo, [56, 55])),
    ]
    _ = simulate(
      only: [],
      () => tasks.map_index(2, i => calls_made[i].0.post_call(calls_made[i].1)),
    )

    holders =
      [54, 55, 56].map(number => tank(team.observer, number).visit?.holder else "-").join(" ")
    expect holders == "ana ana -" or holders == "- bo bo"
  })
}

test "a claim races a move, and only one of them is saved" {
  play(() => {
    team = working_team(tanks: 7, down: [55, 56])
    was = Placement { name: "T56", column: 1, row: 0 }
    (both, move) = (
      claiming(team.ana, [55, 56]),
      Server.layout.update(56, Edit.of(was, Placement { ..was, row: 5 })),
    )
    replies = simulate(only: [], () => tasks.map_index(2, i => {
      if i == 0 { team.ana.post_call(both) } else { team.coordinator.post_call(move) }
    }))

    is_moved = tank(team.bo, 56).site.row == 5
    expect replies.map(reply => reply.status()) == if is_moved { [400, 200] } else { [200, 400] }
    expect [55, 56].all(number => (tank(team.bo, number).status is :down) == is_moved)
  })
}

test "a confirmation races a release, and the count follows whichever wins" {
  play(() => {
    team = working_team(tanks: 7, down: [55])
    take_claim(team.ana, [55])
    calls_made = [
      (copy team.ana, Server.visits.confirm(Seen.of(tank(team.ana, 55)), "")),
      (copy team.coordinator, Server.visits.release(Seen.of(tank(team.coordinator, 55)))),
    ]
    replies =
      simulate(only: [], () => tasks.map_index(2, i => calls_made[i].0.post_call(calls_made[i].1)))

    is_confirmed = replies[0].status() == 200
    expect is_confirmed != (replies[1].status() == 200)
    expect team.bo.send(Server.board.overview()).complete.size == Int(is_confirmed)
  })
}

test "a claim that races its technician's demotion isn't left behind" {
  play(() => {
    team = working_team(tanks: 7, down: [55])
    ana_id = id_of(team.coordinator, "ana")
    demotion =
      each(Server.people.set_role(ana_id, :observer), Server.people.set_disabled(ana_id, true))
    calls_made = [(copy team.ana, claiming(team.ana, [55])), (copy team.coordinator, demotion)]
    _ = simulate(
      only: [],
      () => tasks.map_index(2, i => calls_made[i].0.post_call(calls_made[i].1)),
    )
    expect tank(team.bo, 55).status is :down
  })
}

test "a pair is claimed once, even if the server crashes or its disk fails" {
  set_time_limit(2m)
  play(() => {
    team = working_team(tanks: 7, down: [55, 56])
    same_call = team.ana.with_header("idempotency-key", "the-pair")
    both = claiming(team.ana, [55, 56])
    _ = simulate(() => same_call.post_call(both))
    expect tank(team.bo, 55).status == tank(team.bo, 56).status

    same_call.send(both)
    expect tank(team.bo, 55).status is :claimed and tank(team.bo, 56).status is :claimed
    expect team.bo.send(Server.logbook.of_tank(55)).count(entry => entry.event is :claimed(_)) == 1
  })
}

test "the board and the logbook are the same after a restart" {
  play(() => {
    team = working_team(tanks: 37, down: [55, 56])
    take_claim(team.ana, [55])
    (overview, history) =
      (team.bo.send(Server.board.overview()), team.bo.send(Server.logbook.of_tank(55)))
    kill()
    start([])
    expect team.bo.send(Server.board.overview()) == overview
    expect team.bo.send(Server.logbook.of_tank(55)) == history
    expect team.bo.send(claiming(team.bo, [55])) fails e and e.kind is :forbidden
  })
}

test "a repair is confirmed once, whatever the network does" with test_tabs {
  play(() => {
    team = working_team(tanks: 7, down: [55])
    take_claim(team.ana, [55])
    tab = team.ana.open_tab("/?tank=55")
    tab.click("Confirm repair")
    tab.set_network(each(:lost_request(1), :lost_reply(1), :repeat(5s)))
    tab.click("Yes, it's working")
    wait(45s)
    expect tab.texts(css(".figures dd"))[0] == "1 of 1" and tab.count(css("dialog")) == 0
    expect team.bo.send(Server.logbook.of_tank(55)).count(entry => entry.event is :confirmed) == 1
  })
}

test "a stranger sees nothing and changes nothing" {
  play(() => {
    team = working_team(tanks: 7, down: [55])
    (stranger, seen) = (anonymous(), as_seen(team.ana, [55]))
    expect stranger.send(Server.board.overview()) fails e and e.kind is :signed_out
    expect stranger.send(Server.logbook.page(none)) fails e and e.kind is :signed_out
    expect stranger.send(Server.reports.working(seen)) fails e and e.kind is :signed_out
    expect stranger.send(claiming(team.ana, [55])) fails e and e.kind is :signed_out
  })
}
