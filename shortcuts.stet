// Looks up a few short names without hashing them in full, or branching on their lengths, which
// the rows of a scoring sheet would make unpredictable. It may miss, so the caller needs a Map too.

const slot_bits = 6
const most_names = 20
const longest_name = 16
const attempts = 64

pub type Shortcuts {
  slots: [Slot; 1 << slot_bits],
  multiplier: u64,
  pub readonly names: ProofOnly<List<Text>>,
}
  claim every slot in @slots {
    slot == empty
      or @names.get(slot.position) is some(name)
        and name.size <= longest_name
        and key_of(name) == slot.key
  }

data Slot { key: Key, position: Size }

// The size and every byte of a name, so that no two names have the same key.
data Key { size: Int, head: u64, tail: u64 }

const empty = Slot { key: Key { size: -1, head: 0, tail: 0 }, position: 0 }

// Tries a few multipliers, for one that gives each name a slot of its own.
pub fn Shortcuts.new(names: [Text]) -> Shortcuts {
  claim result.names == names

  var shortcuts = Shortcuts {
    slots: [empty; 1 << slot_bits],
    multiplier: 1,
    names: proof_only(names),
  }

  if names.size > most_names { return shortcuts }
  for _ in 0..attempts {
    shortcuts.multiplier = shortcuts.multiplier *% 0x9e37_79b9_7f4a_7c15
    if shortcuts.try_to_fill(names) { break }
  }

  shortcuts
}

fn Shortcuts.try_to_fill(edit self, names: [Text]) -> Bool {
  proved require names == @names

  @slots.fill(empty)
  for position, name in names {
    key = key_of(name) else continue
    edit slot = @slots[slot_of(key, @multiplier)]
    if slot != empty { return false }
    slot = Slot { key, position }
  }

  true
}

// Returns a name's position in the list, or none if it has no shortcut or isn't there.
pub inline fn Shortcuts.get(self, name: Str) -> Size? {
  claim if result is some(position) { position < @names.size and @names[position] == name }

  key = try key_of(name)
  slot = @slots[slot_of(key, @multiplier)]
  proof if slot.key == key { keys_differ(name, @names[slot.position]) }
  if slot.key == key { slot.position } else { none }
}

inline fn slot_of(key: Key, multiplier: u64) -> Int {
  Int(((key.head +% (key.tail >> 1)) *% multiplier) >> (64 - slot_bits))
}

inline fn key_of(name: [u8]) -> Key? {
  size = name.size
  if 4 <= size <= longest_name {
    // Four loads, which may overlap, cover any of these sizes.
    inner = (size >> 3) << 2
    head = u64(name.load_le32(0)) | (u64(name.load_le32(inner)) << 32)
    tail = u64(name.load_le32(size - 4 - inner)) | (u64(name.load_le32(size - 4)) << 32)
    Key { size, head, tail }
  } else if 1 <= size < 4 {
    head = u64(name[0]) | (u64(name[size >> 1]) << 8) | (u64(name[size - 1]) << 16)
    Key { size, head, tail: 0 }
  } else {
    none
  }
}

proof fn keys_differ(a: [u8], b: [u8]) {
  require key_of(a) is some(key) and key_of(b) == key
  claim a == b
}
