// Why the tallies of two neighboring stretches add up to the tally of both.
part of tally

spec fn suspect_among(blames: [Blame], id: CoreId) -> Suspect? {
  first = try blames.first_where(blame => blame.suspect == id)
  Suspect { first, chains_lost: 1 }
}

spec fn is_suspect_sum(sum: Suspect?, earlier: Suspect?, later: Suspect?) -> Bool {
  one = earlier else return sum == later
  other = later else return sum == earlier
  sum is some(both)
    and both.first == one.first
    and both.chains_lost == one.chains_lost + other.chains_lost
}

proof fn votes_add_up(earlier: Stretch, later: Stretch) {
  require later.follows(earlier)

  claim winning_sum(earlier.joined(later)) == winning_sum(earlier) + winning_sum(later)
  claim split_chains(earlier.joined(later)) == split_chains(earlier) + split_chains(later)

  range_list_join(earlier.start, earlier.end, later.end)
}

proof fn suspects_add_up(
  earlier: Stretch,
  later: Stretch,
  id: CoreId,
  one: Suspect?,
  other: Suspect?,
  sum: Suspect?,
) {
  require later.follows(earlier), has_suspect(earlier, id, one), has_suspect(later, id, other)
  require is_suspect_sum(sum, one, other)

  claim has_suspect(earlier.joined(later), id, sum)

  range_list_join(earlier.start, earlier.end, later.end)
}

proof fn tallies_add_up(earlier: Tally, later: Tally, suspects: Map<CoreId, Suspect>) {
  require later.stretch.follows(earlier.stretch)
  require every id: CoreId {
    is_suspect_sum(suspects.get(id), earlier.suspects.get(id), later.suspects.get(id))
  }

  spec both = earlier.stretch.joined(later.stretch)
  claim winning_sum(both) == winning_sum(earlier.stretch) + winning_sum(later.stretch)
  claim split_chains(both) == split_chains(earlier.stretch) + split_chains(later.stretch)
  claim every id: CoreId { has_suspect(both, id, suspects.get(id)) }

  votes_add_up(earlier.stretch, later.stretch)
  prove every id: CoreId { has_suspect(both, id, suspects.get(id)) } by {
    (one, other) = (earlier.suspects.get(id), later.suspects.get(id))
    suspects_add_up(earlier.stretch, later.stretch, id, one, other, suspects.get(id))
  }
}

spec fn has_added_blames(suspects: Map<CoreId, Suspect>, earlier: Tally, blames: [Blame]) -> Bool {
  every id: CoreId {
    is_suspect_sum(suspects.get(id), earlier.suspects.get(id), suspect_among(blames, id))
  }
}

spec fn has_blames(job: Job, number: Count, blames: [Blame]) -> Bool {
  (every blame in blames {
    blame.chain == job.chain(number) and blame.holds_in(job.cluster)
  })
    and every id: CoreId {
      blames.count(blame => blame.suspect == id) == Int(loses(job, id, number))
    }
}

// The next chain is a stretch of its own, whose suspects are those that it blames.
proof fn chain_adds_up(earlier: Tally, blames: [Blame], suspects: Map<CoreId, Suspect>) {
  require earlier.stretch.end < Int.max_value()
  require has_blames(earlier.stretch.job, earlier.stretch.end, blames)
  require has_added_blames(suspects, earlier, blames)

  spec next = earlier.stretch.next_chain()
  spec both = earlier.stretch.joined(next)
  claim winning_sum(both)
    == winning_sum(earlier.stretch) + (winner_in(next.job, next.start)?.sum else 0)
  claim split_chains(both) == split_chains(earlier.stretch) + split_chains(next)
  claim every id: CoreId { has_suspect(both, id, suspects.get(id)) }

  prove every id: CoreId { has_suspect(next, id, suspect_among(blames, id)) }
  votes_add_up(earlier.stretch, next)
  prove every id: CoreId { has_suspect(both, id, suspects.get(id)) } by {
    (one, other) = (earlier.suspects.get(id), suspect_among(blames, id))
    suspects_add_up(earlier.stretch, next, id, one, other, suspects.get(id))
  }
}

pub proof fn suspects_have_lost(tally: Tally) {
  claim tally.suspects.is_empty() == has_no_loser(tally.stretch)

  prove every id, suspect in tally.suspects {
    loses(tally.stretch.job, id, suspect.first.chain.number)
      and has_loser(tally.stretch.job, suspect.first.chain.number)
  }
}
