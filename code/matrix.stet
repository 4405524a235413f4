// The sparse parity checks that protect a page: a quasi-cyclic LDPC code of rate 0.89.
//
// A page is 576 words of 64 cells. Its checks come in 63 groups of 64, and each check in a group
// covers one cell from each of about 35 words. So a whole group is worked out with one rotation and
// one xor for each of those words.
//
// All of this is part of the stored format. After a change here, earlier pages can't be read.

import splitmix

pub const payload_words = 513
pub const group_count = 63
pub const word_count = payload_words + group_count
pub const page_bytes = word_count * 8
pub const cell_count = word_count * 64
pub const check_count = group_count * 64

// The checks of each group that need an odd number of ones. If all were even, a threshold so far
// off that every cell read as 0 would pass them all, and look like the best one. This way, it fails
// half.
pub const odd_checks: u64 = 0xaaaa_aaaa_aaaa_aaaa

pub const checks_per_payload_cell = 4

// One bit for each cell of a page, starting from the low bit of the first byte.
pub type Cells = [u8; page_bytes]

pub type Word = Int where 0 <= it < word_count
pub type Group = Int where 0 <= it < group_count
pub type Turn = Int where 0 <= it < 64

// Whether cell k of a word is a 1.
pub spec fn is_one(cells: Cells, word: Int, k: Int) -> Bool {
  0 <= word < word_count and 0 <= k < 64 and ((cells[word * 8 + k / 8] >> (k % 8)) & 1) == 1
}

// That's what a load of the whole word finds too.
pub proof fn word_has_cells(cells: Cells, word: Word) {
  claim every k in 0..64 {
    has_bit(cells.load_le64(word * 8), k) == is_one(cells, word, k)
  }
}

// Check k of a group covers cell `(k + turn) % 64` of this word.
pub data Link { word: Word, turn: Turn }

// The same, seen from the word's side.
pub data Membership { group: Group, turn: Turn }

// For each pair of groups, a mask of the differences in turn that their shared words have.
type Differences = [[u64; group_count]; group_count]

pub const groups: List<List<Link>> = build_groups()
pub const words: List<List<Membership>> = memberships_by_word()

fn memberships_by_word() -> List<List<Membership>> {
  var built = List.filled(word_count, List<Membership>())
  for group, links in groups {
    for link in links { built[link.word].push(Membership { group, turn: link.turn }) }
  }

  built
}

fn build_groups() -> List<List<Link>> {
  var built = List.filled(group_count, List<Link>()), seed: u64 = 1

  // A difference of 0 is kept for the parity words. In a payload word, it would let two valid pages
  // differ in very few cells.
  var used: Differences = [[u64(1); group_count]; group_count]

  // The parity words have fixed places, so they go first and the others fit around them.
  for word in reverse 0..word_count {
    memberships = if word >= payload_words {
      parity_memberships(word - payload_words)
    } else {
      payload_memberships(built, used, edit seed)
    }

    for one in memberships {
      built[one.group].push(Link { word, turn: one.turn })
      for other in memberships { used[one.group][other.group] |= difference_bit(one, other) }
    }
  }

  built
}

// The parity words form a staircase, as in Wi-Fi's codes, so that they can be solved one by one.
fn parity_memberships(step: Int) -> List<Membership> {
  if step > 0 {
    return [Membership { group: step - 1, turn: 0 }, Membership { group: step, turn: 0 }]
  }

  [
    Membership { group: 0, turn: 1 },
    Membership { group: group_count / 2, turn: 0 },
    Membership { group: group_count - 1, turn: 1 },
  ]
}

// Puts a word in the smallest groups, at random turns that give no two checks two cells in common.
fn payload_memberships(built: [List<Link>], used: Differences, edit seed: u64) -> List<Membership> {
  var ranked = List<(Int, u64, Int)>()
  for group, links in built { ranked.push((links.size, splitmix.next(edit seed), group)) }
  ranked.sort()

  var chosen = List<Membership>()
  for (_, draw, group) in ranked[..checks_per_payload_cell] {
    candidates = List.filled_by(64, k => Membership { group, turn: (Int(draw % 64) + k) % 64 })
    free = candidates.first_where(one => {
      chosen.all(other => (used[group][other.group] & difference_bit(one, other)) == 0)
    })

    chosen.push(free else panic("the checks are sparse enough to leave a turn free"))
  }

  chosen
}

fn difference_bit(one: Membership, other: Membership) -> u64 {
  u64(1) << (one.turn - other.turn).floor_mod(64)
}
