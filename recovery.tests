import ./card { usual_threshold }
import /test/support/cards { Content, card_of }

test "a recovery that's carried on a read at a time ends as an uninterrupted one does" {
  var faded = card_of(List.filled(8, Content.random), days: 3650)
  var twin = copy faded
  var reader = Reader(usual_threshold), other = Reader(usual_threshold)
  whole = with Flash = edit twin { other.recover(0, age_days: 3650, budget: 10) }

  var recovery = Recovery(0, age_days: 3650, budget: 10)
  with Flash = edit faded {
    for _ in 1..whole.readings.size { expect recovery.advance(edit reader) is none }
    expect recovery.advance(edit reader) == whole
  }

  expect recovery.stage is :succeeded
}
