// Puts each kind of patterned damage all over a page, and counts the pages that don't come back.

import cores
import random
import readlevels { Reader, encode }
import readlevels/card { Card, usual_threshold }
import readlevels/flash { Address, Cells, Flash, Threshold }
import readlevels/rescue { Page, Rescue }
import /code/matrix { Group, groups, page_bytes, word_count, words }
import /test/support/pages { random_photo }
import /test/support/plain

const longest_run = 64

// The cells that are forced to 0 or 1, or inverted. Cell 0 is the lowest bit of the first byte.
type Damage = stuck_line(Int, Bool) | stuck_run(Int, List<u8>) | wrong_cells(List<Int>)

type Filling = zeros | ones | one_byte | any_bytes

fn main() {
  var rng = random.new(1)
  lines = List.filled_by(12_800, at => Damage.stuck_line(at % 64, at / 64 % 2 == 1))
  report("a stuck bit in every eighth byte", lines)

  var runs = List<Damage>()
  for filling in Filling.all {
    for start in 0..page_bytes {
      for size in [24, 48, rng.between(1, longest_run)] {
        runs.push(:stuck_run(start, stuck_bytes(filling, min(size, page_bytes - start), edit rng)))
      }
    }
  }

  report("a run of stuck bytes", runs)
  report("four wrong cells", cores.map(List.filled_by(word_count, at => at), hidden_fours).join([]))

  report_faded("a stuck bit in every eighth byte", rng.sample(lines, 400))
  late_runs = runs.filter(is_one_byte_near_the_end)
  report_faded("a run of one stuck byte near the end", rng.sample(late_runs, 400))
}

fn stuck_bytes(filling: Filling, size: Size, edit rng: random.Rng) -> List<u8> {
  match filling {
    :zeros => List.filled(size, u8(0))
    :ones => List.filled(size, u8(0xff))
    :one_byte => List.filled(size, u8(rng.below(256)))
    :any_bytes => rng.bytes(size)
  }
}

// Differing bytes can't be spotted, so on a faded page they're a limit that README.md names.
fn is_one_byte_near_the_end(damage: Damage) -> Bool {
  damage is :stuck_run(start, bytes) and start >= 4000 and bytes.all(byte => byte == bytes[0])
}

// Random cells almost never share a check. So this pairs a cell of the word with each that does
// share one, and adds the two more that leave the fewest checks failed.
fn hidden_fours(word: Int) -> List<Damage> {
  var rng = random.new(word), fours = List<Damage>()
  first = word * 64 + rng.below(64)
  for second in neighbors([first]) {
    var cells: List<Int> = [first, second]
    while cells.size < 4 {
      var candidates = neighbors(cells)
      rng.shuffle(edit candidates)
      next = candidates.min_by(cell => failed_checks(copy cells + [cell]).size)
      cells.push(next else panic("a few wrong cells always fail a check"))
    }

    fours.push(:wrong_cells(cells))
  }

  fours
}

// The checks that fail if just these cells are wrong, each as its group and its place there.
fn failed_checks(wrong: [Int]) -> List<(Group, Int)> {
  checks = wrong.flat_map(cell => {
    words[cell / 64].map(member => (member.group, (cell - member.turn).floor_mod(64)))
  })

  checks.filter(check => checks.count(other => other == check) % 2 == 1)
}

// The other cells in those checks.
fn neighbors(wrong: [Int]) -> List<Int> {
  failed_checks(wrong)
    .flat_map(((group, k)) => groups[group].map(link => link.word * 64 + (k + link.turn) % 64))
    .filter(cell => not wrong.has(cell))
}

fn damaged(take cells: Cells, damage: Damage) -> Cells {
  match damage {
    :stuck_line(k, is_one) => {
      for word in 0..word_count { plain.force(edit cells, word * 64 + k, is_one) }
    }
    :stuck_run(start, bytes) => cells[start..start + bytes.size].copy_from(bytes)
    :wrong_cells(wrong) => for cell in wrong { plain.flip(edit cells, cell) }
  }

  cells
}

// A new page that's read without noise, which is far quicker than the simulated card.
type CleanChip { cells: Cells }

CleanChip is Flash {
  fn read(self, _address: Address, _threshold: Threshold, edit cells: Cells) -> Flash.read {
    cells = @cells
    :done
  }
}

fn report(title: Str, damages: [Damage]) {
  lost = cores.map(List.filled_by(damages.size, at => at), at => {
    photo = random_photo(at)
    chip = CleanChip { cells: damaged(encode(u64(at), photo), damages[at]) }
    with Flash = chip { not comes_back(u64(at), photo, age_days: 0, budget: 1) }
  })

  Console.print("{title}: one read loses {lost.count(is_lost => is_lost)} of {damages.size}")
}

fn report_faded(title: Str, damages: [Damage]) {
  lost = cores.map(List.filled_by(damages.size, at => at), at => {
    var faded = Card(seed: at)
    photo = random_photo(at)
    faded.write(u64(at), damaged(encode(u64(at), photo), damages[at]))
    faded.leave_in_drawer(1825)
    with Flash = edit faded { not comes_back(u64(at), photo, age_days: 1825, budget: 12) }
  })

  Console.print("{title}: five years lose {lost.count(is_lost => is_lost)} of {damages.size}")
}

// Whether a page comes back intact, both from a single recovery and from a rescue.
fn comes_back(address: Address, photo: [u8], age_days: u32, budget: Size) -> Bool {
  var reader = Reader(usual_threshold)
  alone = reader.recover(address, age_days, budget) catch _ { return false }

  reader.memory = readlevels.Memory(usual_threshold)
  var job = Rescue([Page { address, age_days }], budget) catch _ { return false }
  job.run(edit reader, allowance: budget) is [rescued]
    and rescued.recovered.data == photo
    and alone.data == photo
}
