// Says what it means for a rescue's roster and totals to agree with its pages.

part of rescue

// Whether the queue has each waiting page's turn once, and nothing else.
spec fn Roster.has_turns_of(self, entries: Map<Address, Entry>) -> Bool {
  every turn: Turn {
    @times_queued(turn) == Int(entries.get(turn.address) is some(entry) and entry.waits_for(turn))
  }
}

spec fn Roster.times_queued(self, turn: Turn) -> Int {
  @queue.items().count(other => other == turn)
}

spec fn Entry.waits_for(self, turn: Turn) -> Bool { @state() is :waiting and @turn() == turn }

spec fn Roster.has_blanks_of(self, entries: Map<Address, Entry>) -> Bool {
  every address: Address {
    @set_aside.count(other => other == address)
      == Int(entries.get(address) is some(entry) and entry.is_set_aside)
  }
}

spec fn Roster.has_counts_of(self, entries: Map<Address, Entry>) -> Bool {
  @queue.size == entries.values().count(entry => entry.state() is :waiting)
    and @set_aside.size == entries.values().count(entry => entry.state() is :looks_blank)
    and @back_count == entries.values().count(entry => entry.state() is :back)
    and @lost_count == entries.values().count(entry => entry.state() is :lost(_))
}

spec fn reads_of(entries: Map<Address, Entry>) -> Int {
  entries.values().sum(entry => entry.recovery.reads())
}
