import /test/support/cards { card_of }
import /test/support/plain

const written = plain.random_cells(1)

fn Card.sense(edit self, threshold: Threshold) -> Cells {
  var cells = [u8(0); matrix.page_bytes]
  with Flash = edit self { expect Flash.read(0, threshold, edit cells) == :done }
  cells
}

test "a new page reads back at the usual threshold" {
  var card = card_of([:exactly(written)])
  expect card.sense(usual_threshold) == written
}

test "an old page is nonsense at the usual threshold, but has a valley lower down" {
  var card = card_of([:exactly(written)], days: 1825)
  expect plain.differences(card.sense(usual_threshold), written) > 5000
  expect plain.differences(card.sense(96), written) < 500
  expect plain.differences(card.sense(64), written) > 5000
}

test "the same cells are weak in every read, apart from a little noise" {
  var card = card_of([:exactly(written)], days: 3650)
  (first, second) = (card.sense(94), card.sense(94))
  expect 0 < plain.differences(first, second) < plain.differences(first, written) / 3
}

test "writing a page again restores its charge" {
  var card = card_of([:exactly(written)], days: 3650)
  card.write(0, written)
  expect card.sense(usual_threshold) == written
}

test "a page that was never written can't be read" with Flash = Card(seed: 1) {
  var cells = [u8(0); matrix.page_bytes]
  expect Flash.read(0, usual_threshold, edit cells) == :fault
}
