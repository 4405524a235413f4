// Compares a rescue with a slow model of the rules, which learns how each page goes from one
// uninterrupted recovery.

import ./flash { Address, Cells, Flash, Threshold }
import ./readlevels { Memory, Reader, Reading, Recovered, data_bytes, encode }
import ./rescue { Counts, ListedTwice, Page, Progress, Rescue, Rescued, State }

// A page that reads as all zeros below `lowest`, as written for `width` thresholds, and as all ones
// above those. So it may come back after any number of reads, or never, and may look blank.
data Window { lowest: Threshold, width: Width, faults_from: Threshold?, age_days: Age }

type Width = Int where 0 <= it <= 60
type Age = u32 where it <= 4

// Unlike the simulated card, this answers the same whatever was read before.
type Chip { windows: List<Window>, asked: List<(Address, Threshold)> = [] }

Chip is Flash {
  fn read(edit self, address: Address, threshold: Threshold, edit cells: Cells) -> Flash.read {
    @asked.push((address, threshold))
    window = @windows[Int(address)]
    if window.faults_from is some(limit) and threshold >= limit { return :fault }
    if threshold < window.lowest {
      cells.fill(0)
    } else if threshold < Int(window.lowest) + window.width {
      cells = encode(address, [u8(42); data_bytes])
    } else {
      cells.fill(0xff)
    }

    :done
  }
}

// All that a single recovery of a page does.
data Plan {
  thresholds: List<Threshold>,
  readings: List<Reading>,
  end: State,
  recovered: Recovered?,
}

data ModelPage { page: Page, state: State, reads: Size = 0, plan: Plan? = none }

type Model {
  windows: List<Window>,
  budget: Size,
  pages: List<ModelPage> = [],
  memory: Memory = Memory(128),
  asked: List<(Address, Threshold)> = [],
}

// Returns the address to name if the batch is refused.
fn Model.add_pages(edit self, batch: [Page]) -> Address? {
  for at, page in batch {
    if batch[..at].any(earlier => earlier.address == page.address) { return page.address }
  }

  for page in batch {
    if @progress(page.address) is not none { return page.address }
  }

  state: State = if @budget == 0 { :lost(:budget_spent) } else { :waiting }
  for page in batch { @pages.push(ModelPage { page, state }) }
  none
}

fn Model.plan_for(self, page: Page) -> Plan {
  var chip = Chip { windows: @windows }, reader = Reader(128)
  reader.memory = @memory
  recovered = with Flash = edit chip {
    reader.recover(page.address, page.age_days, @budget)
  } catch failure {
    thresholds = chip.asked.map(read => read.1)
    end = State.lost(failure.reason)
    return Plan { thresholds, readings: failure.readings, end, recovered: none }
  }

  thresholds = chip.asked.map(read => read.1)
  Plan { thresholds, readings: recovered.readings, end: :back, recovered }
}

fn Model.next_page(self) -> Size? {
  for round in 0..32 {
    found = @pages.find_where(listed => listed.state == :waiting and listed.reads / 8 == round)
    if found is some(at) { return at }
  }

  none
}

fn Model.run(edit self, allowance: Size) -> List<Rescued> {
  var rescued = List<Rescued>()
  for _ in 0..allowance {
    at = @next_page() else break
    ModelPage { page, reads, plan: known, .. } = copy @pages[at]
    plan = known else @plan_for(page)
    @asked.push((page.address, plan.thresholds[reads]))

    var state = if reads + 1 == plan.thresholds.size { plan.end } else { State.waiting }
    if state == :back and plan.recovered is some(recovered) {
      @memory.remember(page.age_days, recovered.threshold)
      rescued.push(Rescued { address: page.address, recovered })
    } else if reads == 0 and plan.readings.first() is some(first) and first.ones >= 35_021 {
      state = :looks_blank
    }

    @pages[at] = ModelPage { page, state, reads: reads + 1, plan }
  }

  rescued
}

fn Model.try_blank_pages(edit self) {
  for edit listed in @pages {
    if listed.state == :looks_blank {
      listed.state = if @budget == 1 { :lost(:budget_spent) } else { :waiting }
    }
  }
}

fn Model.counts(self) -> Counts {
  Counts {
    waiting: @pages.count(listed => listed.state is :waiting),
    back: @pages.count(listed => listed.state is :back),
    lost: @pages.count(listed => listed.state is :lost(_)),
    looks_blank: @pages.count(listed => listed.state is :looks_blank),
  }
}

fn Model.progress(self, address: Address) -> Progress? {
  @pages.first_where(listed => listed.page.address == address).map(listed => listed.progress())
}

fn ModelPage.progress(self) -> Progress {
  readings: List<Reading> = if @plan is some(plan) {
    copy plan.readings.first_items(@reads)
  } else {
    []
  }

  Progress { state: @state, readings }
}

type Allowance = Int where 0 <= it <= 30
type Budget = Int where 0 <= it <= 20

type StartingSize = Int where 0 <= it <= 5

// A batch may be empty, repeat an address or have one that's already listed.
type Batch = List<(KnownAddress, Age)> where it.size <= 3
type KnownAddress = Address where it < 5

// The caller may also use the reader for other things between runs, and so change its memory.
type Step = run(Allowance) | add(Batch) | add_the_rest | try_blank_pages | remember(Age, Threshold)

fn add_to_both(edit real: Rescue, edit model: Model, batch: [Page]) {
  if model.add_pages(batch) is some(address) {
    expect real.add_pages(batch) fails ListedTwice { address }
  } else {
    expect real.add_pages(batch) succeeds
  }
}

// The model takes one read at a time, so this also shows that it's the same however they're split.
test "a rescue agrees with the model" (
  windows: [Window; 5],
  starting_size: StartingSize,
  budget: Budget,
  steps: List<Step>,
) {
  pages = [u64(3), 0, 4, 2, 1].map(address => {
    Page { address, age_days: windows[Int(address)].age_days }
  })

  var model = Model { windows: copy windows[..], budget }
  expect model.add_pages(pages[..starting_size]) is none

  var chip = Chip { windows: copy windows[..] }, reader = Reader(128)
  var real = Rescue(pages[..starting_size], budget)
  for step in steps + [:add_the_rest, :run(30), :try_blank_pages, :run(30), :run(30)] {
    match step {
      :run(allowance) => {
        rescued = with Flash = edit chip { real.run(edit reader, allowance) }
        expect rescued == model.run(allowance)
      }
      :add(batch) => {
        added = batch.map(((address, age_days)) => Page { address, age_days })
        add_to_both(edit real, edit model, added)
      }
      :add_the_rest => {
        unlisted = pages.filter(page => model.progress(page.address) is none)
        add_to_both(edit real, edit model, unlisted)
      }
      :try_blank_pages => {
        real.try_blank_pages()
        model.try_blank_pages()
      }
      :remember(age_days, threshold) => {
        reader.memory.remember(age_days, threshold)
        model.memory.remember(age_days, threshold)
      }
    }

    expect chip.asked == model.asked and real.total_reads == model.asked.size
    expect reader.memory == model.memory and real.counts() == model.counts()
    for page in pages {
      expect real.progress(page.address) == model.progress(page.address)
    }
  }

  expect Set.of(chip.asked).size == chip.asked.size
  expect pages.all(page => chip.asked.count(read => read.0 == page.address) <= budget)
}
