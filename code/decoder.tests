import random
import ./matrix { cell_count }
import /test/support/pages { valid_cells }
import /test/support/plain

// Every cell is right and has the confidence `sure`, but for `wrong` of them, which have `unsure`.
fn damaged(cells: Cells, sure: i8, wrong: Size, unsure: i8, seed: Int) -> Confidences {
  var confidences = [[i8(0); 64]; word_count], rng = random.new(seed)
  for cell in 0..cell_count {
    confidences[cell / 64][cell % 64] = if plain.is_one(cells, cell) { -sure } else { sure }
  }

  for cell in rng.sample(List.filled_by(cell_count, at => at), wrong) {
    confidences[cell / 64][cell % 64] = if plain.is_one(cells, cell) { unsure } else { -unsure }
  }

  confidences
}

test "a page with 200 wrong cells is repaired, even if all cells seem equally sure" (seed: Int) {
  cells = valid_cells(seed)
  var decoder = Decoder()
  expect decoder.repair(damaged(cells, 20, 200, 20, seed)) == cells
}

test "a page with 900 wrong cells is repaired only if those are the weak ones" (seed: Int) {
  cells = valid_cells(seed)
  var decoder = Decoder()
  expect decoder.repair(damaged(cells, 20, 900, 20, seed)) is none
  expect decoder.repair(damaged(cells, 20, 900, 3, seed)) == cells
}

test "a wrong cell gives way however sure it is, even in the parity" {
  cells = valid_cells(1)
  var confidences = damaged(cells, max_confidence, 0, 0, 1), decoder = Decoder()
  confidences[each(0, 512, 513, 514, 575)][each(0, 63)] *= -1
  expect decoder.repair(confidences) == cells
}

test "a run of wrong cells in the parity staircase gives way" {
  cells = valid_cells(1)
  var confidences = damaged(cells, max_confidence, 0, 0, 1), decoder = Decoder()
  for word in 530..533 { confidences[word][7] *= -1 }
  expect decoder.repair(confidences) == cells
}

// One sweep of textbook offset min-sum, a check at a time, in numbers that can't wrap.
fn plain_sweep(edit beliefs: [Int], edit advice: [List<Int>]) {
  for check, edit given in advice {
    cells = groups[check / 64].map(link => link.word * 64 + (check + link.turn) % 64)
    own = List.filled_by(cells.size, at => beliefs[cells[at]] - given[at])
    for at, cell in cells {
      var sign = if check % 2 == 1 { -1 } else { 1 }
      var strength = if cell / 64 > 513 { 50 } else { 25 }
      for other, belief in own {
        if other == at { continue }
        if belief < 0 { sign = -sign }
        strength = min(strength, max(belief.abs() - 2, 0))
      }

      given[at] = sign * strength
      beliefs[cell] = own[at] + given[at]
    }
  }
}

test "every belief agrees with the textbook's, from hopeless pages to those at the limit of a byte" {
  (sure, wrong) = each((i8(max_confidence), 30), (i8(max_confidence), 2000), (i8(14), 350))
  confidences = damaged(valid_cells(2), sure, wrong, sure, 2)
  var decoder = Decoder()
  decoder.start(confidences)

  var beliefs = List.filled_by(cell_count, cell => Int(confidences[cell / 64][cell % 64]))
  var advice = List.filled_by(matrix.check_count, check => List.filled(groups[check / 64].size, 0))
  for _ in 0..3 {
    plain_sweep(edit beliefs, edit advice)
    for group, links in groups { decoder.beliefs.consult(links, edit decoder.advice[group]) }
    for word in 0..word_count {
      lanes = decoder.beliefs.load(Link { word, turn: 0 })
      expect lanes.map(belief => Int(belief)) == beliefs[word * 64..word * 64 + 64]
    }
  }
}
