// Sums of bytes that take one instruction each, with no guard. Each caller has to prove that the
// true answer fits, so they never do wrap.

pub inline fn sum(a: i8, b: i8) -> i8 {
  proved require -128 <= a + b <= 127
  claim result == a + b

  a +% b
}

pub inline fn difference(a: i8, b: i8) -> i8 {
  proved require -128 <= a - b <= 127
  claim result == a - b

  a -% b
}
