import ./matrix { cell_count }
import /test/support/pages { valid_cells }
import /test/support/plain

fn with_wrong(take cells: Cells, wrong: [Int]) -> Cells {
  for cell in wrong { plain.flip(edit cells, cell) }
  cells
}

type Cell = Int where 0 <= it < cell_count
type FewCells = List<Cell> where it.size <= 4

test "any four wrong cells or fewer are found" (seed: Int, wrong: FewCells) {
  cells = valid_cells(seed)
  expect repair(with_wrong(cells, wrong)) == cells
}

test "four wrong cells are found though they hide each other, and five are given up on" {
  cells = valid_cells(1)
  hidden = each([32_896, 32_960, 33_024, 33_088], [728, 28_427, 33_413, 33_477])
  expect repair(with_wrong(cells, hidden)) == cells
  expect repair(with_wrong(cells, hidden + [33_152])) is none
}
