// Tries a short test on a suspect and its witnesses.
import ./blame { Blame }
import ./cluster { Cluster }
import ./core { Core }
import ./fault { CoreId }
import ./ops { Operation }
import ./vote { Verdict, vote, votes_for, winner_of, wins }

// The cores, as they are after a reset.
pub data Panel { suspect: Core, witnesses: List<Core> }

pub spec fn Panel.is_for(self, cluster: Cluster, blame: Blame) -> Bool {
  @suspect.planted() == cluster.faults_of(blame.suspect)
    and @suspect.last_op() is none
    and @witnesses.size == blame.witnesses.size
    and every at, witness in @witnesses {
      witness.planted() == blame.witness_faults(cluster, at) and witness.last_op() is none
    }
}

pub spec fn Panel.has_everyone(self, cluster: Cluster, suspect: CoreId) -> Bool {
  suspect < cluster.size
    and @suspect.planted() == cluster.faults_of(suspect)
    and @suspect.last_op() is none
    and @witnesses.size == cluster.size - 1
    and every at, witness in @witnesses {
      witness.planted() == cluster.faults_of(if at < suspect { at } else { at + 1 })
        and witness.last_op() is none
    }
}

spec fn Panel.winner(self, operations: [Operation]) -> u64? {
  winner_of(
    @witnesses.map(core => core.last_result(operations)) + [@suspect.last_result(operations)]
  )
}

// The bits in which the suspect's answer differs from the winning one, or none if the vote is
// split.
pub spec fn Panel.error_in(self, operations: [Operation]) -> u64? {
  (try @winner(operations)) ^ @suspect.last_result(operations)
}

pub spec fn Panel.outvotes_suspect(self, operations: [Operation]) -> Bool {
  @winner(operations) is some(winner) and winner != @suspect.last_result(operations)
}

pub fn Panel.new(cluster: Cluster, blame: Blame) -> Panel {
  claim result.is_for(cluster, blame)

  Panel {
    suspect: cluster.core(blame.suspect),
    witnesses: blame.witnesses.map(id => cluster.core(id)),
  }
}

// All of the other cores are witnesses, so a test's vote is the one that `replay` holds.
pub fn Panel.of_everyone(cluster: Cluster, suspect: CoreId) -> Panel {
  require suspect < cluster.size
  claim result.has_everyone(cluster, suspect)

  Panel {
    suspect: cluster.core(suspect),
    witnesses: List.filled_by(cluster.size - 1, at => {
      cluster.core(if at < suspect { at } else { at + 1 })
    }),
  }
}

// Only `Panel.try_test` makes one, and nothing can change it, so a test that hasn't been seen to
// fail can't be reported.
pub type FailingTest {
  pub readonly operations: List<Operation>,
  pub readonly suspect_answer: u64,
  pub readonly agreed_answer: u64,
}
  claim @operations.size > 0

pub fn FailingTest.wrong_bits(self) -> u64 { @suspect_answer ^ @agreed_answer }

// The suspect gives one answer to the test, and at least two witnesses give another.
pub spec fn fails_on(panel: Panel, test: FailingTest) -> Bool {
  test.suspect_answer != test.agreed_answer
    and panel.suspect.answer_to(test.operations) == test.suspect_answer
    and panel.witnesses.count(core => core.answer_to(test.operations) == test.agreed_answer) >= 2
    and panel.winner(test.operations) == test.agreed_answer
}

// Returns none unless the suspect is outvoted.
pub fn Panel.try_test(self, operations: [Operation]) -> FailingTest? {
  require operations.size > 0

  claim if result is some(test) { test.operations == operations and fails_on(self, test) }
  claim (result is not none) == @outvotes_suspect(operations)

  suspect_answer = @suspect.answer_to(operations)
  :agreed(agreed_answer) = @vote_on(operations, suspect_answer) else return none
  if agreed_answer == suspect_answer { return none }
  FailingTest { operations, suspect_answer, agreed_answer }
}

// Returns 0 if the suspect's answer wins, and none if the vote is split.
pub fn Panel.wrong_bits_in(self, operations: [Operation]) -> u64? {
  claim result == @error_in(operations)

  suspect_answer = @suspect.answer_to(operations)
  :agreed(agreed_answer) = @vote_on(operations, suspect_answer) else return none
  agreed_answer ^ suspect_answer
}

fn Panel.vote_on(self, operations: [Operation], suspect_answer: u64) -> Verdict<u64> {
  proved require suspect_answer == @suspect.last_result(operations)
  claim @winner(operations) == if result is :agreed(winner) { winner } else { none }

  var answers = @witnesses.map(core => core.answer_to(operations))
  answers.push(suspect_answer)
  vote(answers)
}

// Witnesses who all give one answer carry the vote.
pub proof fn unanimous_witnesses_win(panel: Panel, operations: [Operation], answer: u64) {
  require panel.witnesses.size >= 2
  require every core in panel.witnesses { core.last_result(operations) == answer }

  claim panel.outvotes_suspect(operations) == (panel.suspect.last_result(operations) != answer)
  claim panel.error_in(operations) == answer ^ panel.suspect.last_result(operations)
}

// A panel of everyone has the cluster's answers, only with the suspect's last.
pub proof fn everyone_votes_as_in_replay(
  panel: Panel,
  cluster: Cluster,
  suspect: CoreId,
  operations: [Operation],
) {
  require panel.has_everyone(cluster, suspect), operations.size > 0

  spec answers = cluster.last_results(operations)
  claim panel.suspect.last_result(operations) == answers[suspect]
  claim panel.winner(operations) == winner_of(answers)

  others = panel.witnesses.map(core => core.last_result(operations))
  prove others == answers[..suspect] + answers[suspect + 1..]
  moving_an_answer_keeps_the_winner(answers, suspect)
}

proof fn moving_an_answer_keeps_the_winner(answers: [u64], at: Size) {
  require at < answers.size

  spec moved = answers[..at] + answers[at + 1..] + [answers[at]]
  claim winner_of(moved) == winner_of(answers)

  prove every answer: u64 { votes_for(moved, answer) == votes_for(answers, answer) }
  prove every answer: u64 { wins(moved, answer) == wins(answers, answer) }
}
