// Decides who is wrong when cores give different answers to identical work.
must not panic

pub type Verdict<T> =
  | agreed(T)  // More cores gave this answer than any other, and at least two did.
  | split      // No answer won, so nobody can be blamed.

pub spec fn votes_for<T: Equal + Copy>(answers: [T], answer: T) -> Int {
  answers.count(each => each == answer)
}

pub spec fn wins<T: Equal + Copy>(answers: [T], answer: T) -> Bool {
  votes_for(answers, answer) >= 2 and every other in answers {
    other == answer or votes_for(answers, other) < votes_for(answers, answer)
  }
}

pub spec fn winner_of<T: Equal + Copy>(answers: [T]) -> T? {
  claim if result is some(winner) { wins(answers, winner) }
  claim every answer: T {
    if wins(answers, answer) { result == answer }
  }

  answers.first_where(answer => wins(answers, answer))
}

pub fn vote<T: Key + Copy>(answers: [T]) -> Verdict<T> {
  claim if result is :agreed(winner) { wins(answers, winner) }
  claim if result is :split {
    every answer in answers { not wins(answers, answer) }
  }

  // This is the usual way out, and needs no table of counts.
  first = answers.first() else return :split
  first_votes = answers.count(answer => answer == first)
  if first_votes >= 2 and first_votes > answers.size - first_votes { return :agreed(first) }

  counts = count_votes(answers)
  var leader = first, most = 0, is_tied = false
  for at, answer in answers {
    invariant most == 0 or most == votes_for(answers, leader)
    invariant every i in 0..at { votes_for(answers, answers[i]) <= most }
    invariant is_tied == any i in 0..at {
      answers[i] != leader and votes_for(answers, answers[i]) == most
    }

    votes = counts[answer]
    if votes > most {
      (leader, most, is_tied) = (answer, votes, false)
    } else if votes == most and answer != leader {
      is_tied = true
    }
  }

  if most >= 2 and not is_tied { :agreed(leader) } else { :split }
}

fn count_votes<T: Key + Copy>(answers: [T]) -> Map<T, Int> {
  claim every answer: T { (result.get(answer) else 0) == votes_for(answers, answer) }

  var counts = Map<T, Int>()
  for at, answer in answers {
    invariant every each: T { (counts.get(each) else 0) == votes_for(answers[..at], each) }

    counts.increment(answer)
  }

  counts
}

pub fn Verdict.blames<T: Equal>(self, answer: T) -> Bool {
  self is :agreed(winner) and answer != winner
}

// Whoever is blamed, two others agree against them.
pub proof fn blame_needs_two_others<T: Key + Copy>(answers: [T], suspect: Size) {
  require suspect < answers.size, vote(answers).blames(answers[suspect])

  claim any other in answers { other != answers[suspect] and votes_for(answers, other) >= 2 }
}

// If most cores are right, none of those is blamed, and all of the rest are.
pub proof fn most_being_right_is_enough<T: Key + Copy>(answers: [T], right: T) {
  require answers.size >= 3, 2 * votes_for(answers, right) > answers.size

  claim every answer in answers { vote(answers).blames(answer) == (answer != right) }
}

pub proof fn unanimous_answer_wins(answers: [u64], answer: u64) {
  require answers.size >= 2, every each in answers { each == answer }

  claim winner_of(answers) == answer
}
