// Setting and moving the base.
import calls { Edit }
import tasks
import server/scenarios { anonymous, kill, start }
import ../share/hexagons { at }
import ./board { Board }
import ./layout { Position }
import ./logbook
import ./main { play }
import ./team { refusal, set_base, setting_base, working_team }

with scenarios

test "the base is saved wherever a tank could be, and changes neither the board nor the logbook" {
  site = each(at(0, 0), at(1, 0), at(0, -5), at(200, -200))
  play(() => {
    team = working_team(tanks: 7, down: [55])
    before = team.observer.send(Server.board.overview())
    entries = team.observer.send(Server.logbook.page(none))
    expect before.base is none

    set_base(team, 3, 3)
    set_base(team, site.column, site.row)
    kill()
    start([])
    expect team.observer.send(Server.board.overview()) == Board { ..before, base: site }
    expect team.observer.send(Server.logbook.page(none)) == entries
  })
}

test "only a coordinator sets the base, and someone who is signed out can't learn where it is" {
  play(() => {
    team = working_team(tanks: 7)
    for person in [team.ana, team.observer] {
      expect person.post_call(setting_base(person, 0, -5)).status() == 403
    }

    expect team.ana.send(Server.board.overview()).base is none
    set_base(team, 0, -5)
    expect anonymous().post_call(Server.board.overview()).status() == 401
  })
}

test "the base can't be taken away" {
  play(() => {
    team = working_team(tanks: 7)
    set_base(team, 0, -5)
    removal = Server.layout.set_base(Edit.of(some(Position { column: 0, row: -5 }), none))
    expect refusal(team.coordinator, removal) == "Enter the base's column and row."
  })
}

test "of two moves of the base at once, one is saved and the other is refused" {
  play(() => {
    admin = working_team(tanks: 7).coordinator
    moves = [setting_base(admin, 0, 4), setting_base(admin, 1, 4)]
    replies = simulate(only: [], () => tasks.map_index(2, i => admin.post_call(moves[i])))

    expect replies.map(reply => reply.status()).sorted() == [200, 400]
    winner = replies.find_where(reply => reply.status() == 200) else never
    expect admin.send(Server.board.overview()).base == at(winner, 4)
  })
}
