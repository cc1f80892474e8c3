import ./node { State }
import ./replica { Entry, Slot }

const kiln: Slot = :schedule("kiln")

fn Building.store(edit self, version: Size) -> Tally {
  @deliver(Request { purpose: :writing, slot: kiln, entry: Entry { version, text: "hot" } })
}

fn Building.states(self) -> List<State> { @nodes.map(node => node.state) }

test "ghosts move to the next computer when their host dies, and go with the last one" {
  var building = Building(:ghosts, 3)
  building.crash(1)
  expect building.nodes[0].ghosts == [1]

  building.crash(0)
  expect building.nodes[2].ghosts == [0, 1]
  expect building.store(1) is Tally { copies: 1, ghosts: 2, .. }

  building.crash(2)
  expect building.store(2) == Tally()
}

test "a restarted computer takes its vote back, with the writes that its ghost voted for" {
  var building = Building(:ghosts, 2)
  building.crash(1)
  _ = building.store(1)
  building.restart(1)

  expect building.states() == [:ready, :rejoined]
  expect building.nodes[0].ghosts.is_empty()
  expect building.nodes[1].replica.get(kiln).version == 1
}

test "after a power cut, nobody votes until the computer with the last write is back" {
  var building = Building(:ghosts, 3)
  building.crash(0)
  building.crash(1)
  _ = building.store(1)
  building.crash(2)

  building.restart(0)
  building.restart(1)
  expect building.deliver(Request { purpose: :writing, slot: kiln }) == Tally()

  building.restart(2)
  expect building.states() == [:rejoined, :rejoined, :rejoined]
  expect building.nodes.all(node => node.replica.get(kiln).version == 1)
}
