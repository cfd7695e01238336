test "a shortcut never leads to another name" (names: List<Text>, other: Text) {
  shortcuts = Shortcuts(names)
  for name in names + [other] {
    if shortcuts.get(name) is some(position) { expect names[position] == name }
  }
}

test "a name that differs in its size or in any one byte is missed" {
  for size in 1..=longest_name {
    name = "a".repeat(size)
    shortcuts = Shortcuts([name])
    expect shortcuts.get(name) == 0
    expect shortcuts.get(name + "a") is none and shortcuts.get(name[1..]) is none
    for at in 0..size {
      for byte in "bcdefghijklmnopqrstuvwxyz".char_list() {
        expect shortcuts.get("{name[..at]}{byte}{name[at + 1..]}") is none
      }
    }
  }
}

test "each of a usual list of behaviors has a shortcut" {
  names: List<Text> = [
    "resting", "grooming", "eating", "drinking", "walking", "rearing", "dig", "run",
    "nest building", "climbing", "sniffing", "unscored",
  ]

  shortcuts = Shortcuts(names)
  for position, name in names { expect shortcuts.get(name) == position }
}
