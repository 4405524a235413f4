// Defines the terms that rescue.stet's claims use. None of this is ever run.

part of rescue

// The list of pages.

pub spec fn times_listed(pages: [Page], address: Address) -> Int {
  pages.count(page => page.address == address)
}

pub spec fn Rescue.is_listed(self, address: Address) -> Bool { @entries.has(address) }

// Whether this is `earlier` with the batch at the end of its list, unread and with the whole
// budget.
pub spec fn Rescue.extends(self, earlier: Rescue, batch: [Page]) -> Bool {
  @entries.size == earlier.entries.size + batch.size
    and (every address: Address {
      if times_listed(batch, address) == 0 {
        identical(@entries.get(address), earlier.entries.get(address))
      } else {
        @entries.get(address) is some(entry)
          and entry.recovery.budget == earlier.budget
          and entry.recovery.reads() == 0
      }
    })
    and every at, page in batch {
      @entries.get(page.address) is some(entry)
        and entry.position == earlier.entries.size + at
        and entry.recovery.age_days == page.age_days
        and entry.state() == if earlier.budget == 0 { :lost(:budget_spent) } else { :waiting }
    }
}

// Whether each page's recovery, and its place in the list, are just as they were.
pub spec fn Rescue.has_recoveries_of(self, earlier: Rescue) -> Bool {
  every address: Address {
    identical(@entries.get(address)?.recovery, earlier.entries.get(address)?.recovery)
      and @entries.get(address)?.position == earlier.entries.get(address)?.position
  }
}

// The reads, and what they bring back.

pub spec fn Rescue.whole_budget(self) -> Int { @budget }

// What's left of a page's budget. One that wasn't listed has none.
pub spec fn Rescue.reads_left(self, address: Address) -> Int {
  claim result >= 0

  entry = @entries.get(address) else return 0
  entry.recovery.budget - entry.recovery.reads()
}

// Whether a page's recovery is unfinished, and has no reading at this threshold.
pub spec fn Rescue.may_read(self, address: Address, threshold: Threshold) -> Bool {
  @entries.get(address) is some(entry)
    and entry.recovery.stage is :unfinished(_)
    and not steering.is_read(entry.recovery.readings, threshold)
}

// Whether each read since `earlier` came out of its page's budget, and can't be made again.
pub spec fn Rescue.accounts_for_reads(self, earlier: Rescue) -> Bool {
  every address: Address {
    @reads_left(address) == earlier.reads_left(address) - Flash.read(address).calls.size
      and every threshold: Threshold {
        if @may_read(address, threshold) {
          earlier.may_read(address, threshold) and not Flash.read(address, threshold) called
        }
      }
  }
}

// Whether the same pages are listed, with the same budget.
pub spec fn Rescue.has_list_of(self, earlier: Rescue) -> Bool {
  @budget == earlier.budget
    and every address: Address { @is_listed(address) == earlier.is_listed(address) }
}

spec fn Rescue.is_back(self, address: Address) -> Bool {
  @entries.get(address) is some(entry) and entry.state() is :back
}

// Whether these are the pages that came back since `earlier`, each once, and the others stayed
// back.
spec fn Rescue.hands_over(self, rescued: [Rescued], earlier: Rescue) -> Bool {
  every address: Address {
    rescued.count(page => page.address == address)
      == Int(@is_back(address)) - Int(earlier.is_back(address))
  }
}

// Whether a page's data came from cells whose parity and checksum both passed, for its address,
// and which its latest read bears out.
spec fn is_verified(page: Rescued) -> Bool {
  any verified_data(address, cells) returned verified {
    address == page.address and verified == page.recovered.data and is_borne_out(address, cells)
  }
}

// Whether each remembered threshold is as it was, or is that of a rescued page of a similar age.
spec fn Rescue.learns_only_from(self, rescued: [Rescued], before: Memory, after: Memory) -> Bool {
  every age: u32 {
    after.get(age) == before.get(age) or any page in rescued {
      after.get(age) == page.recovered.threshold
        and @entries.get(page.address) is some(entry)
        and are_similar(age, entry.recovery.age_days)
    }
  }
}

// How the roster and the total agree with the pages.

// Whether the queue has each waiting page's turn once, and nothing else.
spec fn Roster.has_turns_of(self, entries: Map<Address, Entry>) -> Bool {
  every turn: Turn {
    @times_queued(turn) == Int(entries.get(turn.address) is some(entry) and entry.waits_for(turn))
  }
}

spec fn Roster.times_queued(self, turn: Turn) -> Int {
  @queue.items().count(other => other == turn)
}

spec fn Entry.waits_for(self, turn: Turn) -> Bool { @state() is :waiting and @turn() == turn }

spec fn Roster.has_blanks_of(self, entries: Map<Address, Entry>) -> Bool {
  every address: Address {
    @set_aside.count(other => other == address)
      == Int(entries.get(address) is some(entry) and entry.is_set_aside)
  }
}

spec fn Roster.has_counts_of(self, entries: Map<Address, Entry>) -> Bool {
  @queue.size == entries.values().count(entry => entry.state() is :waiting)
    and @set_aside.size == entries.values().count(entry => entry.state() is :looks_blank)
    and @back_count == entries.values().count(entry => entry.state() is :back)
    and @lost_count == entries.values().count(entry => entry.state() is :lost(_))
}

spec fn reads_of(entries: Map<Address, Entry>) -> Int {
  entries.values().sum(entry => entry.recovery.reads())
}
