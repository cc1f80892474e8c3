const kiln: Slot = :schedule("kiln")

fn hot() -> Entry { Entry { version: 1, text: "hot" } }

fn hot_replica() -> Replica {
  var held = Replica()
  held.keep(kiln, hot())
  held
}

// A roll call that no spare answers.
fn roll_of(states: [State?]) -> Roll {
  Roll(states.map(said => said.map(state => Answer { state, is_spare: false })))
}

fn ghosts_hosted(scheme: Scheme, seat: Size, roll: List<State?>) -> List<Size> {
  var node = Node(scheme, seat)
  node.hear_roll(roll_of(roll))
  node.ghosts
}

test "the first voter hosts a ghost for each silent neighbor" {
  roll: List<State?> = [none, :restarted, :ready, :ready, none]
  expect ghosts_hosted(:ghosts, 2, roll) == [0, 4]
  expect ghosts_hosted(:ghosts, 3, roll).is_empty()
  expect ghosts_hosted(:majority, 2, roll).is_empty()
}

test "a ghost votes on a write, but not on a read" {
  var node = Node(:ghosts, 0)
  node.hear_roll(roll_of([:ready, none]))
  expect node.receive(Request { purpose: :writing, slot: kiln, entry: hot() })
    == Reply { entry: hot(), ghosts: 1 }
  expect node.receive(Request { purpose: :reading, slot: kiln })
    == Reply { entry: hot(), ghosts: 0 }
}

test "a dead node stores nothing, and its ghosts die with it" {
  var node = Node(:ghosts, 0)
  node.hear_roll(roll_of([:ready, none]))
  node.crash()
  expect node.receive(Request { purpose: :writing, slot: kiln, entry: hot() }) is none
  expect node.replica.get(kiln).version == 0 and node.ghosts.is_empty()
}

fn state_after_roll(scheme: Scheme, roll: List<State?>) -> State {
  var node = Node(scheme, 0)
  node.restart()
  node.rejoin(roll_of(roll), Replica())
  node.state
}

test "a restarted node rejoins by a neighbor that votes, or by its whole building" {
  expect state_after_roll(:ghosts, [:restarted, :rejoined, none]) == :rejoined
  expect state_after_roll(:ghosts, [:restarted, :restarted, :restarted]) == :rejoined
  expect state_after_roll(:ghosts, [:restarted, :restarted, none]) == :restarted
  expect state_after_roll(:majority, [:restarted, none, none]) == :rejoined
}

test "a building isn't whole if a spare answers its roll call" {
  var node = Node(:ghosts, 0), spare = Node(:ghosts, 1)
  node.restart()
  spare.replace()
  spare.restart()
  node.rejoin(Roll([node.answer_roll(), spare.answer_roll()]), Replica())
  expect node.state == :restarted
}

test "a restarted node answers no read until it has copied from a read quorum" {
  lookup = Request { purpose: :reading, slot: kiln }
  var node = Node(each(Scheme.all), 0)
  node.restart()
  expect node.receive(lookup) is none

  node.rejoin(roll_of([:restarted]), Replica())
  node.catch_up(Survey { replica: hot_replica(), copies: 2 }, 3)
  expect node.receive(lookup) is none

  node.catch_up(Survey { replica: hot_replica(), copies: 3 }, 3)
  expect node.receive(lookup) == Reply { entry: hot(), ghosts: 0 }
}
