// Why the decoder's sums fit in a byte.
//
// A belief always equals its cell's confidence plus the advice of each group, and the limits on
// that advice come to at most 100 for any cell. So without one group's advice, a belief has room
// for whatever that group says next.

part of decoder

// The belief in a cell of a word. Cells are counted round and round, so 64 is the same as 0.
spec fn Beliefs.of_cell(self, word: Int, cell: Int) -> Int {
  require 0 <= word < word_count

  @doubled[word][(cell - @turns[word]).floor_mod(64)]
}

// What the cell in one lane of a link believes, without the help of that link's check.
spec fn own_belief(beliefs: Beliefs, link: Link, given: Lanes, k: Int) -> Int {
  require 0 <= k < 64

  beliefs.of_cell(link.word, k + link.turn) - given[k]
}

spec fn has_room(beliefs: Beliefs, links: [Link], advice: [Lanes]) -> Bool {
  advice.size == links.size and every at in 0..links.size {
    every k in 0..64 {
      own_belief(beliefs, links[at], advice[at], k).abs() + advice_limit(links[at].word) <= 127
    }
  }
}

// Whether these rows of a group's advice hold each cell's own belief instead.
spec fn holds_own_beliefs(
  beliefs: Beliefs,
  links: [Link],
  advice: [Lanes],
  rows: [Lanes],
  from: Int,
  to: Int,
) -> Bool {
  require 0 <= from, to <= links.size, advice.size == links.size, rows.size == links.size

  every at in from..to {
    every k in 0..64 { rows[at][k] == own_belief(beliefs, links[at], advice[at], k) }
  }
}

// What consulting a group does: it swaps that group's advice for new, and changes nothing else.
spec fn is_advised_anew(
  before: Beliefs,
  old_advice: [Lanes],
  links: [Link],
  after: Beliefs,
  advice: [Lanes],
) -> Bool {
  old_advice.size == links.size
    and advice.size == links.size
    and keeps_other_words(before, links, after)
    and every at in 0..links.size {
      is_link_advised_anew(before, old_advice[at], links[at], after, advice[at])
    }
}

spec fn is_link_advised_anew(
  before: Beliefs,
  was_given: Lanes,
  link: Link,
  after: Beliefs,
  given: Lanes,
) -> Bool {
  every k in 0..64 {
    own_belief(after, link, given, k) == own_belief(before, link, was_given, k)
      and given[k].abs() <= advice_limit(link.word)
  }
}

spec fn keeps_other_words(before: Beliefs, links: [Link], after: Beliefs) -> Bool {
  every word in 0..word_count {
    links.any(link => link.word == word) or is_word_kept(before, word, after)
  }
}

spec fn is_word_kept(before: Beliefs, word: Int, after: Beliefs) -> Bool {
  require 0 <= word < word_count

  after.turns[word] == before.turns[word] and after.doubled[word] == before.doubled[word]
}

spec fn has_a_row_for_each_link(advice: [List<Lanes>]) -> Bool {
  advice.size == groups.size
    and every group in 0..groups.size { advice[group].size == groups[group].size }
}

// What one group advises a cell, which is 0 if none of its checks covers that cell.
spec fn advice_to(links: [Link], advice: [Lanes], word: Int, cell: Int) -> Int {
  at = links.find_where(link => link.word == word) else return 0
  if at < advice.size { advice[at][(cell - links[at].turn).floor_mod(64)] } else { 0 }
}

spec fn all_advice_to(advice: [List<Lanes>], word: Int, cell: Int) -> Int {
  require advice.size == groups.size

  range_list(0, groups.size).sum(group => advice_to(groups[group], advice[group], word, cell))
}

// The most that one group may advise any cell of a word.
spec fn limit_in(links: [Link], word: Int) -> Int {
  if links.any(link => link.word == word) { advice_limit(word) } else { 0 }
}

// The decoder's invariant.
spec fn adds_up(beliefs: Beliefs, confidences: Confidences, advice: [List<Lanes>]) -> Bool {
  has_a_row_for_each_link(advice) and every word in 0..word_count {
    every cell in 0..64 { cell_adds_up(beliefs, confidences, advice, word, cell) }
  }
}

spec fn cell_adds_up(
  beliefs: Beliefs,
  confidences: Confidences,
  advice: [List<Lanes>],
  word: Int,
  cell: Int,
) -> Bool {
  require advice.size == groups.size, 0 <= word < word_count, 0 <= cell < 64

  beliefs.of_cell(word, cell) == confidences[word][cell] + all_advice_to(advice, word, cell)
    and every group in 0..groups.size {
      advice_to(groups[group], advice[group], word, cell).abs() <= limit_in(groups[group], word)
    }
}

spec fn has_no_word_twice(links: [Link]) -> Bool {
  every later in 0..links.size {
    every earlier in 0..later { links[earlier].word != links[later].word }
  }
}

spec fn is_sparse(checks: [List<Link>]) -> Bool {
  (every links in checks { has_no_word_twice(links) })
    and every word in 0..word_count { all_limits(checks, word) + max_confidence <= 127 }
}

spec fn all_limits(checks: [List<Link>], word: Int) -> Int {
  require 0 <= word < word_count

  claim result == range_list(0, checks.size).sum(group => limit_in(checks[group], word))

  checks.sum(links => limit_in(links, word))
}

fn check_sparse(checks: [List<Link>]) -> Bool {
  claim if result { is_sparse(checks) }

  for links in checks {
    for later in 0..links.size {
      if links[..later].any(link => link.word == links[later].word) { return false }
    }
  }

  for word in 0..word_count {
    covering = checks.count(links => links.any(link => link.word == word))
    prove all_limits(checks, word) == covering * advice_limit(word)
    if covering * advice_limit(word) + max_confidence > 127 { return false }
  }

  true
}

// The build works this out, so a denser code or a higher limit would fail the proof.
const has_sparse_groups: Bool = check_sparse(groups)

proof fn groups_are_sparse() {
  claim is_sparse(groups)

  prove has_sparse_groups
}

proof fn adds_up_at_first(beliefs: Beliefs, confidences: Confidences, advice: [List<Lanes>]) {
  require has_a_row_for_each_link(advice)
  require every given in advice {
    every lanes in given {
      every k in 0..64 { lanes[k] == 0 }
    }
  }

  require every word in 0..word_count {
    beliefs.turns[word] == 0
      and every k in 0..64 { beliefs.doubled[word][k] == confidences[word][k] }
  }

  claim adds_up(beliefs, confidences, advice)

  prove every word in 0..word_count {
    every cell in 0..64 { cell_adds_up(beliefs, confidences, advice, word, cell) }
  } by {
    prove all_advice_to(advice, word, cell) == 0
  }
}

proof fn there_is_room(
  beliefs: Beliefs,
  confidences: Confidences,
  advice: [List<Lanes>],
  group: Int,
) {
  require 0 <= group < groups.size, adds_up(beliefs, confidences, advice)
  require are_within(confidences, -max_confidence, max_confidence)

  claim has_no_word_twice(groups[group]) and has_room(beliefs, groups[group], advice[group])

  links = groups[group]
  groups_are_sparse()
  prove every at in 0..links.size {
    every k in 0..64 {
      own_belief(beliefs, links[at], advice[group][at], k).abs() + advice_limit(links[at].word)
        <= 127
    }
  } by {
    (word, cell) = (links[at].word, (k + links[at].turn) % 64)
    prove cell_adds_up(beliefs, confidences, advice, word, cell)
    others_are_limited(advice, group, word, cell)
  }
}

proof fn others_are_limited(advice: [List<Lanes>], group: Int, word: Int, cell: Int) {
  require advice.size == groups.size, 0 <= group < groups.size, 0 <= word < word_count
  require every other in 0..groups.size {
    advice_to(groups[other], advice[other], word, cell).abs() <= limit_in(groups[other], word)
  }

  claim (
    all_advice_to(advice, word, cell) - advice_to(groups[group], advice[group], word, cell)
  ).abs() <= all_limits(groups, word) - limit_in(groups[group], word)

  others = range_list(0, groups.size).without(group)
  sum_without(
    range_list(0, groups.size),
    group,
    other => advice_to(groups[other], advice[other], word, cell),
  )
  sum_without(range_list(0, groups.size), group, other => limit_in(groups[other], word))
  prove others.sum(other => advice_to(groups[other], advice[other], word, cell))
    <= others.sum(other => limit_in(groups[other], word))
  prove others.sum(other => advice_to(groups[other], advice[other], word, cell))
    >= -others.sum(other => limit_in(groups[other], word))
}

proof fn still_adds_up(
  before: Beliefs,
  confidences: Confidences,
  old_advice: [List<Lanes>],
  group: Int,
  after: Beliefs,
  advice: [List<Lanes>],
) {
  require 0 <= group < groups.size,
    adds_up(before, confidences, old_advice),
    advice.size == groups.size
  require every other in 0..groups.size { other == group or advice[other] == old_advice[other] }
  require is_advised_anew(before, old_advice[group], groups[group], after, advice[group])

  claim adds_up(after, confidences, advice)

  links = groups[group]
  prove every word in 0..word_count {
    every cell in 0..64 { cell_adds_up(after, confidences, advice, word, cell) }
  } by {
    (was, now) =
      (advice_to(links, old_advice[group], word, cell), advice_to(links, advice[group], word, cell))
    prove all_advice_to(advice, word, cell) - now
        == all_advice_to(old_advice, word, cell) - was by {
      sum_differs_at(
        range_list(0, groups.size),
        group,
        other => advice_to(groups[other], advice[other], word, cell),
        other => advice_to(groups[other], old_advice[other], word, cell),
      )
    }

    if links.find_where(link => link.word == word) is some(at) {
      k = (cell - links[at].turn).floor_mod(64)
      prove own_belief(after, links[at], advice[group][at], k)
        == own_belief(before, links[at], old_advice[group][at], k)
    }

    prove after.of_cell(word, cell) - now == before.of_cell(word, cell) - was
  }
}
