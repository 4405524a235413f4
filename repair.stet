// Repairs a page from the reads that have been made of it so far.

import ./code/decoder { Confidences, Decoder }
import ./code/exact
import ./code/flipper
import ./code/matrix { Cells }
import ./code/page { Address }
import ./code/parity
import ./code/stuck
import ./code/tracer
import ./search/confidence
import ./search/reading { Reading }
import ./search/valley { Valley }

// With fewer reads, a failed repair usually just needs another, and revising would waste time.
const reads_before_revising = 4
const max_revisions = 3

// A decoder that stalls with no more failed checks than this has usually been misled by the parity.
// A page that's simply too faded leaves more, so a higher limit would slow those down.
const few_failures = 320

// Working memory, which is kept so that a page needn't allocate its own.
pub type Repairer { decoder: Decoder, confidences: Box<Confidences> }

pub fn Repairer.new() -> Repairer {
  Repairer { decoder: Decoder(), confidences: Box.of([[i8(0); 64]; matrix.word_count]) }
}

// Returns cells that pass every parity check, if the reads so far are enough to find some. Each
// snapshot has the cells that were sensed for the reading in the same position.
//
// Attempts 1 to 4 use just the latest read, and the rest use them all. Attempt 3 needs the address,
// to test the checksum, and so do 5 to 8, which fall back on it.
pub fn Repairer.repair(
  edit self,
  address: Address,
  found: Valley,
  readings: [Reading],
  snapshots: [Cells],
) -> Cells? {
  require not readings.is_empty(), snapshots.size == readings.size

  claim if readings[readings.size - 1].failed_checks == 0 { result == snapshots[readings.size - 1] }

  // No sum in the confidences or the decoder wraps around.
  claim before exact.sum(a, b) { exact.fits(a + b) }
  claim before exact.difference(a, b) { exact.fits(a - b) }

  // 1. No damage.
  latest = readings.size - 1
  if readings[latest].failed_checks == 0 { return snapshots[latest] }

  // 2. Light fading, in which a wrong cell fails nearly all of its checks.
  if readings[latest].failed_checks <= flipper.most_failures
      and flipper.repair(snapshots[latest]) is some(cells) {
    return cells
  }

  // 3. Any damage that lies wholly in the parity.
  if page.with_fresh_parity(address, snapshots[latest]) is some(cells) { return cells }

  // 4. Up to four wrong cells, which may hide each other from the decoders.
  if tracer.repair(snapshots[latest]) is some(cells) { return cells }

  // 5. Heavy fading, in which the reads together show which cells are weak.
  confidence.combine(found, readings, snapshots, edit @confidences.value)
  if @decode_once(address) is some(cells) { return cells }

  // 6. A lopsided valley or scattered stuck cells, which make some confidences too high.
  if @revise_and_retry(address, readings.size) is some(cells) { return cells }

  // 7. A run of wrong cells in the parity, which keeps the data from being repaired.
  if parity.failed_checks(@decoder.last_guess()) <= few_failures {
    confidence.doubt_parity(edit @confidences.value)
    if @decode_once(address) is some(cells) { return cells }
  }

  // 8. A stuck bus line, or a run of one stuck byte. This is 5 and 6 again, without those cells. It
  // comes last, since data that happens to undo the scrambling looks stuck too.
  suspects = try stuck.suspects(snapshots[reading.find_best(readings)])

  // Attempts 6 and 7 changed the confidences, going by guesses that the stuck cells had misled.
  confidence.combine(found, readings, snapshots, edit @confidences.value)
  confidence.ignore(suspects, edit @confidences.value)
  @decode_once(address) else @revise_and_retry(address, readings.size)
}

// Runs the decoder on the confidences as they are. It can stall on damage that attempts 3 and 4
// repair, so its last guess is given to those.
fn Repairer.decode_once(edit self, address: Address) -> Cells? {
  if @decoder.repair(@confidences.value) is some(cells) { return cells }
  guess = @decoder.last_guess()
  page.with_fresh_parity(address, guess) else tracer.repair(guess)
}

// Follows a decoding that failed. It revises the confidences by that one's last guess and decodes
// again, a few times over.
inline fn Repairer.revise_and_retry(edit self, address: Address, reads: Size) -> Cells? {
  if reads < reads_before_revising { return none }

  for _ in 0..max_revisions {
    confidence.revise(@decoder.last_guess(), edit @confidences.value)
    if @decode_once(address) is some(cells) { return cells }
  }

  none
}
