// Sums of bytes that take one instruction each, with no guard. `Repairer.repair` claims that the
// true answer always fits, so they never do wrap.
//
// A `proved require` would say that more simply, but each program that imports this package would
// then have to prove it again.

pub spec fn fits(n: Int) -> Bool { -128 <= n <= 127 }

pub inline fn sum(a: i8, b: i8) -> i8 {
  claim if fits(a + b) { result == a + b }

  a +% b
}

pub inline fn difference(a: i8, b: i8) -> i8 {
  claim if fits(a - b) { result == a - b }

  a -% b
}
