import server/scenarios
import ../share/hexagons { at }
import ./main { play }
import ./team { as_seen, lay_out, new_team, refusal, remove_tanks, tank }

with scenarios

const middle = Placement { name: "T55", column: 0, row: 0 }

test "the coordinator adds, moves, renames and removes a tank" {
  play(() => {
    coordinator = new_team().coordinator
    coordinator.send(Server.layout.add(NewTank { number: 55, name: "T55", column: 0, row: 0 }))
    moved = Placement { name: "Alba", column: 2, row: -1 }
    _ = coordinator.send(Server.layout.update(55, Edit.of(middle, moved)))
    expect tank(coordinator, 55).name == "Alba" and tank(coordinator, 55).site == at(2, -1)

    remove_tanks(coordinator, [55])
    expect coordinator.send(Server.tanks.list()).is_empty()
  })
}

test "no two tanks share a number or a site" {
  play(() => {
    team = new_team()
    lay_out(team, tanks: 7)
    same_number = Server.layout.add(NewTank { number: 55, name: "New", column: 5, row: 5 })
    expect refusal(team.coordinator, same_number) == "Number 55 already belongs to T55."

    taken = "T56 (56) already stands at column 1, row 0."
    same_site = Server.layout.add(NewTank { number: 1, name: "New", column: 1, row: 0 })
    expect refusal(team.coordinator, same_site) == taken
    move = Server.layout.update(55, Edit.of(middle, Placement { ..middle, column: 1 }))
    expect refusal(team.coordinator, move) == taken
  })
}

test "a screen that's behind can't undo a rename, or remove the renamed tank" {
  play(() => {
    team = new_team()
    lay_out(team, tanks: 1)
    (coordinator, as_it_was) = (team.coordinator, as_seen(team.coordinator, [55]))
    _ = coordinator.send(Server.layout.update(55, Edit.of(middle, Placement {
      ..middle,
      name: "Alba",
    })))

    move = Server.layout.update(55, Edit.of(middle, Placement { ..middle, row: 3 }))
    expect coordinator.send(move) fails e and e.code == "changed_elsewhere"
    expect coordinator.send(Server.layout.remove(as_it_was)) fails e
      and e.code == "changed_elsewhere"
  })
}

test "nobody else changes the layout" {
  play(() => {
    team = new_team()
    lay_out(team, tanks: 1)
    for person in [copy team.ana, copy team.observer] {
      adding = Server.layout.add(NewTank { number: 1, name: "New", column: 1, row: 0 })
      expect person.send(adding) fails e and e.kind is :forbidden
      expect person.send(Server.layout.add_list("number,name,column,row\n1,New,1,0")) fails e
        and e.kind is :forbidden
      expect person.send(Server.layout.load_sample()) fails e and e.kind is :forbidden
      moving = Server.layout.update(55, Edit.of(middle, Placement { ..middle, row: 3 }))
      expect person.send(moving) fails e and e.kind is :forbidden
      expect person.send(Server.layout.remove(as_seen(person, [55]))) fails e
        and e.kind is :forbidden
    }
  })
}

test "a list is added whole, or not at all" {
  play(() => {
    coordinator = new_team().coordinator
    list = "number,name,column,row\n1,Alba,0,0\n2,Beto,1,0\n"
    expect refusal(coordinator, Server.layout.add_list("{list}3,Cora,1,0"))
      == "Beto (2) already stands at column 1, row 0."
    expect coordinator.send(Server.tanks.list()).is_empty()
    expect coordinator.send(Server.layout.add_list(list)) == 2
    expect tank(coordinator, 2).site == at(1, 0) and tank(coordinator, 2).status is :unreported
  })
}

test "a list that repeats a number adds nothing, and a quoted name may hold the separator" {
  play(() => {
    coordinator = new_team().coordinator
    repeated = Server.layout.add_list("number,name,column,row\n1,Alba,0,0\n1,Beto,1,0")
    expect refusal(coordinator, repeated) == "Number 1 already belongs to Alba."
    expect coordinator.send(Server.tanks.list()).is_empty()

    list = "row|column|name|number\n3|-2|\"Alba|north\"|7"
    expect coordinator.send(Server.layout.add_list(list)) == 1
    expect tank(coordinator, 7).name == "Alba|north" and tank(coordinator, 7).site == at(-2, 3)
  })
}

test "the sample is never mixed with real tanks" {
  play(() => {
    coordinator = new_team().coordinator
    coordinator.send(Server.layout.load_sample())
    expect coordinator.send(Server.tanks.list()).count(it => it.status is :down) == 11
    expect refusal(coordinator, Server.layout.load_sample())
      == "The sample can only be loaded into an empty array."
  })
}
