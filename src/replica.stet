// One computer's copy of the data. It's on disk, so it survives a crash.

// Each furnace has a schedule. The counter holds the highest version that a write has reserved.
pub type Slot = counter | schedule(Text)

pub data Entry { version: Size, text: Text }

// What a slot holds before anything is written to it.
pub fn blank() -> Entry { Entry { version: 0, text: "" } }

// The first entry wins a tie.
pub spec fn newer(a: Entry, b: Entry) -> Entry {
  if b.version > a.version { b } else { a }
}

pub type Replica { entries: Map<Slot, Entry> }

pub fn Replica.new() -> Replica {
  claim every slot: Slot { result.get(slot) == blank() }

  Replica { entries: Map() }
}

pub fn Replica.get(self, slot: Slot) -> Entry { @entries.get(slot) else blank() }

// Stores the entry, unless the slot already holds one that's at least as new.
pub fn Replica.keep(edit self, slot: Slot, entry: Entry) {
  claim @get(slot) == newer((old self).get(slot), entry)
  claim every other: Slot { other == slot or @get(other) == (old self).get(other) }

  if entry.version > @get(slot).version { @entries[slot] = entry }
}

// Takes whatever is newer in `other`.
pub fn Replica.merge(edit self, other: Replica) {
  claim every slot: Slot { @get(slot) == newer((old self).get(slot), other.get(slot)) }

  for slot, entry in other.entries { @keep(slot, entry) }
}
