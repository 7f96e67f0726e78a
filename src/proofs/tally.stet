// Why the tallies of two neighboring stretches add up to the tally of both.
part of tally

spec fn Stretch.joined(self, later: Stretch) -> Stretch { Stretch { ..self, end: later.end } }

spec fn suspect_among(blames: [Blame], id: CoreId) -> Suspect? {
  first = try blames.first_where(blame => blame.suspect == id)
  Suspect { first, chains_lost: 1 }
}

spec fn is_splits_sum(sum: Splits?, earlier: Splits?, later: Splits?) -> Bool {
  one = earlier else return sum == later
  other = later else return sum == earlier
  sum is some(both)
    and both.first_chain == one.first_chain
    and both.count == one.count + other.count
}

spec fn is_suspect_sum(sum: Suspect?, earlier: Suspect?, later: Suspect?) -> Bool {
  one = earlier else return sum == later
  other = later else return sum == earlier
  sum is some(both)
    and both.first == one.first
    and both.chains_lost == one.chains_lost + other.chains_lost
}

proof fn signatures_add_up(earlier: Stretch, later: Stretch) {
  require later.follows(earlier)

  claim earlier.joined(later).winning_sum() == earlier.winning_sum() + later.winning_sum()

  range_list_join(earlier.start, earlier.end, later.end)
}

proof fn splits_add_up(
  earlier: Stretch,
  later: Stretch,
  one: Splits?,
  other: Splits?,
  sum: Splits?,
) {
  require later.follows(earlier), earlier.has_splits(one), later.has_splits(other)
  require is_splits_sum(sum, one, other)

  claim earlier.joined(later).has_splits(sum)

  range_list_join(earlier.start, earlier.end, later.end)
}

proof fn suspects_add_up(
  earlier: Stretch,
  later: Stretch,
  id: CoreId,
  one: Suspect?,
  other: Suspect?,
  sum: Suspect?,
) {
  require later.follows(earlier), earlier.has_suspect(id, one), later.has_suspect(id, other)
  require is_suspect_sum(sum, one, other)

  claim earlier.joined(later).has_suspect(id, sum)

  range_list_join(earlier.start, earlier.end, later.end)
}

proof fn tallies_add_up(
  earlier: Tally,
  later: Tally,
  splits: Splits?,
  suspects: Map<CoreId, Suspect>,
) {
  require later.stretch.follows(earlier.stretch),
    is_splits_sum(splits, earlier.splits, later.splits)
  require every id: CoreId {
    is_suspect_sum(suspects.get(id), earlier.suspects.get(id), later.suspects.get(id))
  }

  spec both = earlier.stretch.joined(later.stretch)
  claim both.winning_sum() == earlier.stretch.winning_sum() + later.stretch.winning_sum()
  claim both.has_splits(splits)
  claim every id: CoreId { both.has_suspect(id, suspects.get(id)) }

  signatures_add_up(earlier.stretch, later.stretch)
  splits_add_up(earlier.stretch, later.stretch, earlier.splits, later.splits, splits)
  prove every id: CoreId { both.has_suspect(id, suspects.get(id)) } by {
    (one, other) = (earlier.suspects.get(id), later.suspects.get(id))
    suspects_add_up(earlier.stretch, later.stretch, id, one, other, suspects.get(id))
  }
}

spec fn has_added_blames(suspects: Map<CoreId, Suspect>, earlier: Tally, blames: [Blame]) -> Bool {
  every id: CoreId {
    is_suspect_sum(suspects.get(id), earlier.suspects.get(id), suspect_among(blames, id))
  }
}

spec fn Stretch.next_chain(self) -> Stretch {
  require @end < Int.max_value()

  Stretch { job: @job, start: @end, end: @end + 1 }
}

spec fn Job.split_at(self, number: Count) -> Splits? {
  if @winner(number) is none { Splits { first_chain: number, count: 1 } } else { none }
}

spec fn Job.has_blames(self, number: Count, blames: [Blame]) -> Bool {
  (every blame in blames { blame.chain == @chain(number) and blame.holds_in(@cluster) })
    and every id: CoreId {
      blames.count(blame => blame.suspect == id) == Int(@loses(id, number))
    }
}

// The next chain is a stretch of its own, whose suspects are those that it blames.
proof fn chain_adds_up(
  earlier: Tally,
  blames: [Blame],
  splits: Splits?,
  suspects: Map<CoreId, Suspect>,
) {
  require earlier.stretch.end < Int.max_value()
  require earlier.stretch.job.has_blames(earlier.stretch.end, blames)
  require is_splits_sum(splits, earlier.splits, earlier.stretch.job.split_at(earlier.stretch.end))
  require has_added_blames(suspects, earlier, blames)

  spec next = earlier.stretch.next_chain()
  spec both = earlier.stretch.joined(next)
  claim both.winning_sum()
    == earlier.stretch.winning_sum() + (next.job.winner(next.start)?.sum else 0)
  claim both.has_splits(splits)
  claim every id: CoreId { both.has_suspect(id, suspects.get(id)) }

  prove every id: CoreId { next.has_suspect(id, suspect_among(blames, id)) }
  signatures_add_up(earlier.stretch, next)
  splits_add_up(earlier.stretch, next, earlier.splits, next.job.split_at(next.start), splits)
  prove every id: CoreId { both.has_suspect(id, suspects.get(id)) } by {
    (one, other) = (earlier.suspects.get(id), suspect_among(blames, id))
    suspects_add_up(earlier.stretch, next, id, one, other, suspects.get(id))
  }
}

pub proof fn suspects_have_lost(tally: Tally) {
  claim tally.suspects.is_empty() == tally.stretch.has_no_loser()

  prove every id, suspect in tally.suspects {
    tally.stretch.job.loses(id, suspect.first.chain.number)
      and tally.stretch.job.has_loser(suspect.first.chain.number)
  }
}
