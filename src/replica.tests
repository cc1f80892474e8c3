const kiln: Slot = :schedule("kiln")
const ladle: Slot = :schedule("ladle")

test "an older entry never replaces a newer one" {
  var replica = Replica()
  expect replica.get(kiln) == blank()

  replica.keep(kiln, Entry { version: 2, text: "hot" })
  replica.keep(kiln, Entry { version: 1, text: "cold" })
  expect replica.get(kiln) == Entry { version: 2, text: "hot" }
  expect replica.get(ladle) == blank()
}

test "a merge takes the newer entry of each slot" {
  var ours = Replica(), theirs = Replica()
  ours.keep(kiln, Entry { version: 3, text: "ours" })
  ours.keep(ladle, Entry { version: 1, text: "ours" })
  theirs.keep(kiln, Entry { version: 2, text: "theirs" })
  theirs.keep(ladle, Entry { version: 4, text: "theirs" })
  theirs.keep(:counter, Entry { version: 4, text: "" })

  ours.merge(theirs)
  expect ours.get(kiln).text == "ours"
  expect ours.get(ladle).text == "theirs"
  expect ours.get(:counter).version == 4
}

test "a mark spreads to the same schedule, and never to a newer one" {
  marked = Entry { version: 1, text: "hot", is_settled: true }
  var ours = Replica(), theirs = Replica()
  ours.keep(kiln, Entry { version: 1, text: "hot" })
  ours.keep(ladle, Entry { version: 2, text: "cold" })
  theirs.keep(kiln, marked)
  theirs.keep(ladle, marked)

  ours.merge(theirs)
  ours.keep(kiln, Entry { version: 1, text: "hot" })
  expect ours.get(kiln) == marked
  expect ours.get(ladle) == Entry { version: 2, text: "cold" }

  ours.keep(kiln, Entry { version: 3, text: "warm" })
  expect not ours.get(kiln).is_settled
}
