test "a new memory suggests the usual threshold at every age" {
  expect Memory(128).suggest(each(u32(0), 1, 365, u32.max_value())) == 128
}

test "a threshold is remembered for its whole band, and the latest one wins" {
  var memory = Memory(128)
  memory.remember(300, 110)
  memory.remember(365, 104)
  expect memory.get(256) == 104 and memory.get(511) == 104
  expect memory.get(255) is none and memory.get(512) is none
}

test "an age with no threshold borrows the nearest band's, or the younger one's in a tie" {
  var memory = Memory(128)
  memory.remember(4, 120)
  memory.remember(64, 110)
  expect [u32(0), 8, 16, 32, u32.max_value()].map(age => memory.suggest(age))
    == [120, 120, 120, 110, 110]
}

test "the first and last bands can borrow from each other" {
  (known, asked) = each((u32(0), u32.max_value()), (u32.max_value(), u32(0)))
  var memory = Memory(128)
  memory.remember(known, 90)
  expect memory.suggest(asked) == 90
}
