// One computer's copy of the data. It's on disk, so it survives a crash.

// Each furnace has a schedule. The counter holds the highest version that a write has reserved.
pub type Slot = counter | schedule(Text)

// A schedule is marked as settled once it has been confirmed or read. The mark is part of the
// entry, so it goes wherever that's copied, and a newer entry doesn't inherit it.
pub data Entry { version: Size, text: Text, is_settled: Bool = false }
  where version > 0 or not is_settled

// The newer entry is the better one, and of two that are as new, the one with the mark.
pub fn Entry.outranks(self, other: Entry) -> Bool {
  @version > other.version or (@version == other.version and @is_settled and not other.is_settled)
}

pub spec fn Entry.marked(self) -> Entry { Entry { ..self, is_settled: @version > 0 } }

pub spec fn Entry.unmarked(self) -> Entry { Entry { version: @version, text: @text } }

// What a slot holds before anything is written to it.
pub fn blank() -> Entry { Entry { version: 0, text: "" } }

// The first entry wins a tie.
pub spec fn better(a: Entry, b: Entry) -> Entry {
  if b.outranks(a) { b } else { a }
}

pub type Replica { entries: Map<Slot, Entry> }

pub fn Replica.new() -> Replica {
  claim every slot: Slot { result.get(slot) == blank() }

  Replica { entries: Map() }
}

pub fn Replica.get(self, slot: Slot) -> Entry { @entries.get(slot) else blank() }

// Stores the entry, unless the slot already holds one that's at least as good.
pub fn Replica.keep(edit self, slot: Slot, entry: Entry) {
  claim @get(slot) == better((old self).get(slot), entry)
  claim every other: Slot { other == slot or @get(other) == (old self).get(other) }

  is_better = if @entries.get(slot) is some(held) {
    entry.outranks(held)
  } else {
    entry.version > 0
  }

  if is_better { @entries[slot] = entry }
}

// Takes whatever is better in `other`.
pub fn Replica.merge(edit self, other: Replica) {
  claim every slot: Slot { @get(slot) == better((old self).get(slot), other.get(slot)) }

  for slot, entry in other.entries { @keep(slot, entry) }
}
