// Rescues whole simulated cards, and compares that with recovering or adding their pages one at a
// time.

import readlevels { Reader }
import readlevels/card { Card, Physics, usual_threshold }
import readlevels/flash { Flash }
import readlevels/rescue { Page, Rescue }
import /test/support/cards { Content, WatchedCard, card_of }
import /test/support/pages { photo }

const seed = 3
const all_good = List.filled(200, Content.good)

fn main() {
  ten_years_old()
  mostly_erased()
  very_old()
  added_before_any_run()
  without_noise()
}

fn ten_years_old() {
  var faded = card_of(all_good, days: 3650, seed), reader = Reader(usual_threshold)
  var intact = 0, reads = 0
  for address in u64(0)..200 {
    recovered = with Flash = edit faded { reader.recover(address, age_days: 3650, budget: 12) }
    intact += Int(recovered.data == photo)
    reads += recovered.readings.size
  }

  Console.print("ten years old: {intact} intact, in at most 3 reads a page: {reads <= 600}")
}

fn mostly_erased() {
  contents = List.filled(50, Content.good) + List.filled(150, Content.erased)
  var faded = card_of(contents, days: 365, seed)
  (_, reads) = one_at_a_time(faded, days: 365, budget: 12, most_reads: 10_000)
  Console.print("mostly erased, one at a time: {reads} reads")

  var reader = Reader(usual_threshold), job = Rescue(all_pages(age_days: 365), budget: 12)
  _ = with Flash = edit faded { job.run(edit reader, allowance: 10_000) }
  counts = job.counts()
  Console.print(
    "mostly erased, rescued: {job.total_reads} reads, {counts.back} back, {counts.looks_blank} blank"
  )
}

fn very_old() {
  var faded = card_of(all_good, days: 5110, seed)
  (back, _) = one_at_a_time(faded, days: 5110, budget: 40, most_reads: 1000)
  Console.print("very old, one at a time: {back} back in 1000 reads")

  var reader = Reader(usual_threshold), job = Rescue(all_pages(age_days: 5110), budget: 40)
  early = with Flash = edit faded { job.run(edit reader, allowance: 1000) }
  Console.print("very old, rescued: {early.size} back in {job.total_reads} reads")

  all = early + with Flash = edit faded { job.run(edit reader, allowance: 10_000) }
  is_intact = all.all(rescued => rescued.recovered.data == photo)
  Console.print(
    "in the end: {job.counts().waiting} waiting, 170 back: {all.size >= 170}, intact: {is_intact}"
  )
}

fn added_before_any_run() {
  var watched = WatchedCard { source: card_of(all_good, days: 5110, seed) }
  var twin = copy watched
  var reader = Reader(usual_threshold), grown = Rescue([], budget: 40)
  for page in all_pages(age_days: 5110) { grown.add_pages([page]) }
  rescued = with Flash = edit watched { grown.run(edit reader, allowance: 1000) }

  var other = Reader(usual_threshold), listed = Rescue(all_pages(age_days: 5110), budget: 40)
  expected = with Flash = edit twin { listed.run(edit other, allowance: 1000) }
  is_same = watched.asked == twin.asked and rescued == expected
  Console.print("added: {rescued.size} back in {watched.asked.size} reads, as if listed: {is_same}")
}

// Without noise, a read doesn't depend on earlier ones. So a page that sat out some rounds, while
// others used the decoder, has to end just as a single recovery from the same first threshold does.
fn without_noise() {
  var faded = card_of(all_good, days: 5500, seed, physics: Physics { read_noise: 0.0 })
  var reader = Reader(usual_threshold), job = Rescue(all_pages(age_days: 5500), budget: 24)
  with Flash = edit faded {
    late = job.run(edit reader, allowance: 10_000).filter(one => one.recovered.readings.size > 8)
    is_same = late.all(one => {
      var other = Reader(one.recovered.readings[0].threshold)
      other.recover(one.address, age_days: 5500, budget: 24) == one.recovered
    })

    Console.print("back after round one: {not late.is_empty()}, as in one recovery: {is_same}")
  }
}

fn all_pages(age_days: u32) -> List<Page> {
  List.filled_by(200, at => Page { address: u64(at), age_days })
}

// Returns how many pages came back, and in how many reads.
fn one_at_a_time(take twin: Card, days: u32, budget: Size, most_reads: Size) -> (Int, Int) {
  var reader = Reader(usual_threshold), back = 0, reads = 0
  with Flash = edit twin {
    for page in all_pages(days) {
      recovered = reader.recover(
        page.address,
        days,
        min(budget, most_reads - reads),
      ) catch failure {
        reads += failure.readings.size
        continue
      }

      back += 1
      reads += recovered.readings.size
    }
  }

  (back, reads)
}
