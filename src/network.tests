import ./replica { Entry, Slot }

const kiln: Slot = :schedule("kiln")
const road = Link.between(0, 1)
const west_0 = Address { building: 0, seat: 0 }
const west_1 = Address { building: 0, seat: 1 }
const east_0 = Address { building: 1, seat: 0 }
const east_1 = Address { building: 1, seat: 1 }

// West has two computers and east has three.
fn foundry() -> Network { Network(:ghosts, Quorums.majority(5), [2, 3], [road]) }

fn Network.store(edit self, sender: Address) -> Tally {
  entry = Entry { version: 1, text: "hot" }
  var timeline = Timeline()
  @send_round(sender, Request { purpose: :writing, slot: kiln, entry }, edit timeline)
}

test "a dead computer gets a ghost, and one behind a cut link doesn't" {
  var network = foundry()
  network.strike(:crash(east_1))
  expect network.store(west_0) is Tally { copies: 4, ghosts: 1, .. }

  network.strike(:cut(road))
  expect network.store(west_0) is Tally { copies: 2, ghosts: 0, .. }
  expect network.store(east_0) is Tally { copies: 2, ghosts: 1, .. }
}

test "a dead computer sends nothing" {
  var network = foundry()
  network.strike(:crash(west_0))
  expect network.store(west_0) == Tally()
  expect network.node_at(west_1).replica.get(kiln).version == 0
}

test "a computer that restarts behind a cut link catches up when it's mended" {
  var network = foundry()
  network.strike(:crash(west_1))
  network.strike(:cut(road))
  _ = network.store(east_0)
  network.repair(:restart(west_1))
  expect network.node_at(west_1).state == :rejoined

  network.repair(:mend(road))
  expect network.node_at(west_1).state == :ready
  expect network.node_at(west_1).replica.get(kiln).text == "hot"
}

test "a majority elsewhere brings back a computer whose neighbor is still dead" {
  var network = foundry()
  network.strike(:crash(west_0))
  network.strike(:crash(west_1))
  network.repair(:restart(west_1))
  expect network.node_at(west_1).state == :ready
  expect network.node_at(west_1).ghosts == [0]
}

test "a restarted computer catches up from a read quorum, in which it counts only if it votes" {
  var network = Network(:ghosts, Quorums { read: 1, write: 5 }, [2, 3], [road])
  network.strike(:cut(road))
  network.strike(:crash(west_0))
  network.strike(:crash(west_1))
  network.repair(:restart(west_1))
  expect network.node_at(west_1).state == :restarted

  network.repair(:restart(west_0))
  expect network.node_at(west_1).state == :ready
}
