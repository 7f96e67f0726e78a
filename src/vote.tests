import random
import tasks

test vote {
  List<u64>()           => :split
  [7]                   => :split
  [7, 7]                => :agreed(7)
  [7, 8]                => :split
  [8, 7, 7]             => :agreed(7)
  [7, 8, 9]             => :split
  [7, 7, 8, 8]          => :split
  [9, 7, 8, 7]          => :agreed(7)
  [8, 8, 7, 7, 7]       => :agreed(7)
  [0, 0, 8, 8, 9]       => :split
  [8, 8, 9, 9, 0, 0, 0] => :agreed(0)
}

test "only a core that lost a vote is blamed" {
  expect Verdict.agreed(7).blames(8)
  expect not Verdict.agreed(7).blames(7)
  expect not vote([7, 8]).blames(8)
}

// Counting all of these again for each core would take many times the limit.
test "a vote is quick, however the answers are grouped and ordered" {
  core_count = 100_000
  (dissenters, group_size) = (each(0, 49_999, 50_000, core_count), each(1, 2, 1000, 50_000))
  var answers = List.filled_by(core_count, id => {
    if id < dissenters { u64(1 + id / group_size) } else { 0 }
  })

  match each("first", "last", "scattered") {
    "last" => answers.reverse()
    "scattered" => {
      var rng = random.new(1)
      rng.shuffle(edit answers)
    }
    else => {}
  }

  is_tied = dissenters == core_count or (dissenters, group_size) == (50_000, 50_000)
  verdict = tasks.isolated(limits: tasks.Limits { cpu: :total(200ms) }, () => vote(answers))
  expect verdict == if is_tied { :split } else { :agreed(0) }
}
