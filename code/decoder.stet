// Repairs the cells that are least sure, by layered min-sum decoding.
//
// Each check advises each of its cells on what the others imply, as firmly as the weakest of those
// others allows. A cell's belief is its confidence plus all of its advice, so weak cells give way
// first. The 64 checks of a group run side by side, one in each byte of a vector.

part proofs/decoder

import masks
import ./exact
import ./matrix { Cells, Link, Turn, groups, odd_checks, word_count }
import ./parity

pub const max_confidence = 27

// A cell is in at most four checks, so no belief is beyond 27 + 4 * 25 = 127 either way. That's why
// the sums below fit in a byte, as proofs/decoder.stet shows.
const max_advice = 25

// Min-sum overstates what a check knows, so this is taken off its advice.
const discount = 2

const max_sweeps = 60

// How many sweeps in a row may bring no progress before another read is the better bet.
const patience = 8

// A number for each cell of a word. It's positive for a 0 and negative for a 1, and its size is
// four times the natural log of the odds.
pub type Lanes = [i8; 64]

pub type Confidences = [Lanes; word_count]

pub spec fn are_within(confidences: Confidences, low: Int, high: Int) -> Bool {
  every word in 0..word_count {
    every k in 0..64 { low <= confidences[word][k] <= high }
  }
}

// Working memory, which is kept so that a page needn't allocate its own.
pub type Decoder { beliefs: Box<Beliefs>, advice: List<List<Lanes>> }
  claim has_a_row_for_each_link(@advice)

// A word's beliefs stay at the turn of the last group that used them. They're stored twice over, so
// that a load from partway along rotates them.
type Beliefs { doubled: [[i8; 128]; word_count], turns: [Turn; word_count] }
  claim every word in 0..word_count {
    every k in 0..64 { @doubled[word][64 + k] == @doubled[word][k] }
  }

pub fn Decoder.new() -> Decoder {
  Decoder {
    beliefs: Box.of(Beliefs { doubled: [[0; 128]; word_count], turns: [0; word_count] }),
    advice: groups.map(links => List.filled(links.size, [i8(0); 64])),
  }
}

// Returns cells that pass every check, or none if it can't find any.
pub fn Decoder.repair(edit self, confidences: Confidences) -> Cells? {
  spec in_range = are_within(confidences, -max_confidence, max_confidence)

  claim before exact.sum(a, b) {
    if in_range { exact.fits(a + b) }
  }

  claim before exact.difference(a, b) {
    if in_range { exact.fits(a - b) }
  }

  @start(confidences)
  var fewest_failed = matrix.check_count, idle_sweeps = 0
  for _ in 0..max_sweeps {
    // Each belief is always its cell's confidence plus all of its advice, which is limited.
    invariant if in_range { adds_up(@beliefs.value, confidences, @advice) }

    for group, links in groups {
      spec (beliefs, advice) = (@beliefs.value, @advice)
      proof if in_range { there_is_room(beliefs, confidences, advice, group) }
      @beliefs.consult(links, edit @advice[group])
      proof if in_range {
        still_adds_up(beliefs, confidences, advice, group, @beliefs.value, @advice)
      }
    }

    cells = @beliefs.likeliest_cells()
    failed = parity.failed_checks(cells)
    if failed == 0 { return cells }

    idle_sweeps = if failed < fewest_failed { 0 } else { idle_sweeps + 1 }
    fewest_failed = min(fewest_failed, failed)
    if idle_sweeps == patience { break }
  }

  none
}

// Returns the cells that the last repair ended on, even if it failed.
pub fn Decoder.last_guess(self) -> Cells { @beliefs.likeliest_cells() }

simd fn Decoder.start(edit self, confidences: Confidences) {
  claim adds_up(@beliefs.value, confidences, @advice)

  for word in 0..word_count { @beliefs.store(Link { word, turn: 0 }, confidences[word]) }
  for edit given in @advice { given.fill([0; 64]) }
  proof adds_up_at_first(@beliefs.value, confidences, @advice)
}

// Replaces the advice that one group of checks gave last time.
simd fn Beliefs.consult(edit self, links: [Link], edit advice: [Lanes]) {
  require advice.size == links.size

  spec is_ready = has_no_word_twice(links) and has_room(old self, links, old advice)

  claim before exact.sum(a, b) {
    if is_ready { exact.fits(a + b) }
  }

  claim before exact.difference(a, b) {
    if is_ready { exact.fits(a - b) }
  }

  claim if is_ready { is_advised_anew(old self, old advice, links, self, advice) }

  // A check's sign is negative if its cells' beliefs fail it.
  var signs = [i8(0); 64]
  var weakest = [u8.max_value(); 64], second = [u8.max_value(); 64]
  for k in 0..64 {
    signs[k] = if ((odd_checks >> k) & 1) == 1 { -1 } else { 0 }
  }

  // Between the two loops, `advice` holds what each cell believes without this group's help.
  for at, link in links {
    invariant if is_ready { holds_own_beliefs(self, links, old advice, advice, 0, at) }
    invariant every i in at..links.size { advice[i] == (old advice)[i] }

    var own = @load(link)
    for k in 0..64 { own[k] = exact.difference(own[k], advice[at][k]) }
    for k in 0..64 {
      signs[k] ^= own[k]
      second[k] = min(second[k], max(weakest[k], own[k].abs()))
      weakest[k] = min(weakest[k], own[k].abs())
    }

    for k in 0..64 { advice[at][k] = own[k] }
  }

  for at, link in links {
    // The links that are done have their new advice, and the rest still hold their own beliefs.
    invariant if is_ready {
      holds_own_beliefs(old self, links, old advice, advice, at, links.size)
    }

    invariant if is_ready {
      every i in 0..at {
        is_link_advised_anew(old self, (old advice)[i], links[i], self, advice[i])
      }
    }

    limit = advice_limit(link.word)
    var belief = [i8(0); 64], given = [i8(0); 64]
    for k in 0..64 { belief[k] = advice[at][k] }
    for k in 0..64 {
      weakest_other = if belief[k].abs() == weakest[k] { second[k] } else { weakest[k] }
      strength = i8(min(weakest_other.saturating_sub(discount), limit))
      given[k] = if (signs[k] ^ belief[k]) < 0 { exact.difference(0, strength) } else { strength }
      belief[k] = exact.sum(belief[k], given[k])
    }

    for k in 0..64 { advice[at][k] = given[k] }
    @store(link, belief)
    proof if is_ready {
      prove advice[at] == given
      prove every k in 0..64 {
        belief[k] - given[k] == own_belief(old self, link, (old advice)[at], k)
      }

      prove every k in 0..64 { given[k].abs() <= limit }
    }
  }
}

// A cell of the parity staircase is in only two checks, so each may advise it twice as firmly.
// Otherwise a run of wrong ones could back each other up against the right checks at its ends.
inline fn advice_limit(word: Int) -> u8 {
  if word > matrix.payload_words { 2 * max_advice } else { max_advice }
}

inline fn Beliefs.load(self, link: Link) -> Lanes {
  claim every k in 0..64 { result[k] == @of_cell(link.word, k + link.turn) }

  start = (link.turn - @turns[link.word]) & 63
  var lanes = [i8(0); 64]
  for k in 0..64 { lanes[k] = @doubled[link.word][start + k] }
  lanes
}

inline fn Beliefs.store(edit self, link: Link, lanes: Lanes) {
  claim @turns[link.word] == link.turn and every k in 0..64 { @doubled[link.word][k] == lanes[k] }
  claim every word in 0..word_count { word == link.word or is_word_kept(old self, word, self) }

  @turns[link.word] = link.turn
  for k in 0..64 { @doubled[link.word][k] = lanes[k] }
  for k in 0..64 { @doubled[link.word][64 + k] = lanes[k] }
}

simd fn Beliefs.likeliest_cells(self) -> Cells {
  var cells = [u8(0); matrix.page_bytes]
  for word in 0..word_count {
    ones = masks.bitmask_x64(k => @doubled[word][k] < 0)
    cells.store_le64(word * 8, ones.rotate_left(@turns[word]))
  }

  cells
}
