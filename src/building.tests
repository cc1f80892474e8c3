import ./node { State }
import ./replica { Entry, Slot }

const kiln: Slot = :schedule("kiln")

fn Building.store(edit self, version: Size) -> Tally {
  @deliver(Request { purpose: :writing, slot: kiln, entry: Entry { version, text: "hot" } })
}

fn Building.states(self) -> List<State> { @nodes.map(node => node.state) }

test "ghosts move to the next computer when their host dies, and go with the last one" {
  var building = Building(:ghosts, 3)
  building.crash(1)
  expect building.nodes[0].ghosts == [1]

  building.crash(0)
  expect building.nodes[2].ghosts == [0, 1]
  expect building.store(1) is Tally { copies: 1, ghosts: 2, .. }

  building.crash(2)
  expect building.store(2) == Tally()
}

test "a restarted computer takes its vote back, with the writes that its ghost voted for" {
  var building = Building(:ghosts, 2)
  building.crash(1)
  _ = building.store(1)
  building.restart(1)

  expect building.states() == [:ready, :rejoined]
  expect building.nodes[0].ghosts.is_empty()
  expect building.nodes[1].replica.get(kiln).version == 1
}

test "after a power cut, nobody votes until the computer with the last write is back" {
  var building = Building(:ghosts, 3)
  building.crash(0)
  building.crash(1)
  _ = building.store(1)
  building.crash(2)

  building.restart(0)
  building.restart(1)
  expect building.deliver(Request { purpose: :writing, slot: kiln }) == Tally()

  building.restart(2)
  expect building.states() == [:rejoined, :rejoined, :rejoined]
  expect building.nodes.all(node => node.replica.get(kiln).version == 1)
}

test "a spare takes over from the ghost, with the writes of a neighbor that votes" {
  var building = Building(:ghosts, 2)
  building.crash(1)
  _ = building.store(1)
  building.replace(1)

  expect building.states() == [:ready, :rejoined]
  expect building.nodes[0].ghosts.is_empty()
  expect building.nodes[1].replica.get(kiln).version == 1
}

test "a whole building can't vouch for a disk that was replaced, even after the spare reboots" {
  var building = Building(:ghosts, 2)
  building.crash(0)
  _ = building.store(1)
  building.replace(1)
  building.restart(0)
  expect building.states() == [:restarted, :restarted]

  building.crash(1)
  building.restart(1)
  expect building.states() == [:restarted, :restarted]
  expect building.nodes.all(node => node.replica.get(kiln).version == 0)
}

test "a spare that has had its vote is like any other computer after a power cut" {
  var building = Building(:ghosts, 2)
  building.replace(1)
  for seat in 0..2 { building.crash(seat) }
  for seat in 0..2 { building.restart(seat) }
  expect building.states() == [:rejoined, :rejoined]
}

test "under plain majority voting, a neighbor can't give a spare its vote" {
  var building = Building(:majority, 2)
  building.crash(0)
  _ = building.store(1)
  building.restart(0)
  building.replace(1)
  expect building.states() == [:rejoined, :restarted]
}
