import ./replica { Entry, Slot }

const kiln: Slot = :schedule("kiln")
const road = Link.between(0, 1)
const west_0 = Address { building: 0, seat: 0 }
const west_1 = Address { building: 0, seat: 1 }
const east_0 = Address { building: 1, seat: 0 }
const east_1 = Address { building: 1, seat: 1 }

// West has two computers and east has three.
fn foundry() -> Network { Network(:ghosts, Quorums.majority(5), [2, 3], [road]) }

fn Network.store(edit self, sender: Address) -> Tally {
  entry = Entry { version: 1, text: "hot" }
  var timeline = Timeline()
  @send_round(sender, Request { purpose: :writing, slot: kiln, entry }, edit timeline)
}

test "a dead computer gets a ghost, and one behind a cut link doesn't" {
  var network = foundry()
  network.strike(:crash(east_1))
  expect network.store(west_0) is Tally { copies: 4, ghosts: 1, .. }

  network.strike(:cut(road))
  expect network.store(west_0) is Tally { copies: 2, ghosts: 0, .. }
  expect network.store(east_0) is Tally { copies: 2, ghosts: 1, .. }
}

test "a dead computer sends nothing" {
  var network = foundry()
  network.strike(:crash(west_0))
  expect network.store(west_0) == Tally()
  expect network.node_at(west_1).replica.get(kiln).version == 0
}

test "a computer that restarts behind a cut link catches up when it's mended" {
  var network = foundry()
  network.strike(:crash(west_1))
  network.strike(:cut(road))
  _ = network.store(east_0)
  network.repair(:restart(west_1))
  expect network.node_at(west_1).state == :rejoined

  network.repair(:mend(road))
  expect network.node_at(west_1).state == :ready
  expect network.node_at(west_1).replica.get(kiln).text == "hot"
}

test "a majority elsewhere brings back a computer whose neighbor is still dead" {
  var network = foundry()
  network.strike(:crash(west_0))
  network.strike(:crash(west_1))
  network.repair(:restart(west_1))
  expect network.node_at(west_1).state == :ready
  expect network.node_at(west_1).ghosts == [0]
}

test "a restarted computer catches up from a read quorum, in which it counts only if it votes" {
  var network = Network(:ghosts, Quorums { read: 1, write: 5 }, [2, 3], [road])
  network.strike(:cut(road))
  network.strike(:crash(west_0))
  network.strike(:crash(west_1))
  network.repair(:restart(west_1))
  expect network.node_at(west_1).state == :restarted

  network.repair(:restart(west_0))
  expect network.node_at(west_1).state == :ready
}

test "a spare gets its vote from as many computers as no write can miss, and then counts itself" {
  links = [Link.between(0, 1), Link.between(1, 2), Link.between(2, 3)]
  var network = Network(each(Scheme.all), Quorums { read: 4, write: 3 }, [1, 1, 1, 1], links)
  _ = network.store(west_0)
  network.strike(:cut(links[1]))
  network.strike(:cut(links[2]))
  network.repair(:replace(west_0))
  expect network.node_at(west_0).state == :restarted
  expect network.node_at(west_0).replica.get(kiln).version == 0

  network.repair(:mend(links[1]))
  expect network.node_at(west_0).state == :rejoined
  expect network.node_at(west_0).replica.get(kiln).text == "hot"

  network.repair(:mend(links[2]))
  expect network.node_at(west_0).state == :ready
}

test "a spare that gets its vote from another building brings back its neighbor" {
  var network = Network(:ghosts, Quorums { read: 5, write: 3 }, [2, 3], [road])
  network.strike(:crash(west_0))
  network.strike(:crash(west_1))
  network.repair(:restart(west_0))
  expect network.node_at(west_0).state == :restarted

  network.repair(:replace(west_1))
  expect network.node_at(each(west_0, west_1)).state == :ready
}

test "a foundry hasn't stopped while restarting its dead would bring it back" {
  var network = foundry()
  for seat in 0..3 { network.strike(:crash(Address { building: 1, seat })) }
  network.strike(:cut(road))
  expect not network.has_stopped()

  network.repair(:replace(east_1))
  expect network.has_stopped()
}

test "parts of a layout that no link joins stop one by one, and a small one doesn't count" {
  var network = Network(:ghosts, Quorums { read: 2, write: 5 }, [2, 2, 1], [])
  for (first, second) in [(west_0, west_1), (east_0, east_1)] {
    expect not network.has_stopped()
    network.strike(:crash(first))
    network.repair(:replace(second))
  }

  expect network.has_stopped()
}
