# readlevels
A Stet package that rescues faded flash pages. It rereads a page at different thresholds, and judges each by how many sparse parity checks fail, without knowing the data. It narrows in on the valley between the charge levels, combines the reads into a confidence for each bit, and repairs the weakest. It then remembers the threshold for other pages of a similar age.

## Using it
Add the package with `stet add PATH/TO/THIS/FOLDER local/readlevels`.

```stet
import local/readlevels { Reader }
import local/readlevels/card { Card, usual_threshold }
import local/readlevels/flash { Flash }

fn main() {
  photo = List.filled(readlevels.data_bytes, u8(42))
  var camera_card = Card(seed: 1)
  for address in u64(0)..3 { camera_card.write(address, readlevels.encode(address, photo)) }
  camera_card.leave_in_drawer(days: 1000)

  var reader = Reader(usual_threshold)
  with Flash = edit camera_card {
    for address in u64(0)..3 {
      page = reader.recover(address, age_days: 1000, budget: 12)
      Console.print("intact: {page.data == photo}, reads: {page.readings.size}")
    }
  }
}
```
```
intact: true, reads: 2
intact: true, reads: 1
intact: true, reads: 1
```

| Name | What it does |
|-|-|
| `encode(address, data)` | Turns 4,096 bytes into the 4,608 to store: scrambled data, a CRC-64 and LDPC parity. Only pages in this format can be recovered. |
| `Reader.recover(address, age_days, budget)` | Returns the data, the best threshold and each reading. Otherwise it fails with `Unrecovered`, which has the reason and the readings. |
| `Reader.memory` | The remembered thresholds, with `get`, `suggest` and `remember`. |
| `flash.Flash` | The port that reads a page at one of 256 thresholds. Provide it to use your own chip or model. |
| `card.Card` | A simulated card. Its `Physics` sets its levels, fading and noise. |

demo/main.stet reads a card back over twenty years, and charts one rescue. To build and run it: `stet build demo/main.stet -o tmp/demo && tmp/demo`.

code/ has the page format and the decoders, and search/ has the valley, the steering, the confidences and the memory.

## How well it does
bench/main.stet recovers 4,096 simulated pages at each age with a budget of 12, 64 times over, which makes 1 GiB. These times are for one core with AVX-512, and leave out the reads themselves.

| Age | Pages lost | Reads a page | Time a page |
|-|-:|-:|-:|
| New | 0 | 1.00 | 4 µs |
| 30 days | 0 | 1.00 | 9 µs |
| 1 year | 0 | 1.00 | 10 µs |
| 5 years | 0 | 1.15 | 99 µs |
| 10 years | 3 | 2.82 | 376 µs |

One read is enough while up to about 0.8% of its bits are wrong. Several reach about 1.9% at the best threshold. The confidences suppose that the valley is symmetric, so if one level is three times as wide as the other, a quarter of pages are already lost at 1.5%.

## What's proved
These hold for each call of `recover`, whatever the flash answers.
- It reads only the page that was asked for, never twice at one threshold, and no more often than the budget allows. It only says that the budget is spent if it is.
- It returns data only from cells that fail no parity check and match their checksum. Both are checked on every call, and the proof is that nothing gets around those checks. Counting the failed checks and unscrambling the data are only tested.
- A failure leaves the remembered thresholds as they were. A success changes only the one for similar ages, and the next recovery at such an age reads there first.

## What's only tested
- That faded pages come back intact, in few reads, and that the remembered threshold is a good one. That's tried on simulated chips of several shapes, and never on a real one.
- That the parity count and the vectorized decoder agree with plain versions that take a cell at a time.
- That odd readings don't cause a panic. A few indexes and sums are checked at run time, and `encode` panics if its data isn't 4,096 bytes.
