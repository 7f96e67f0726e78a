test vote {
  []                    => :split
  [7]                   => :split
  [7, 7]                => :agreed(7)
  [7, 8]                => :split
  [8, 7, 7]             => :agreed(7)
  [7, 8, 9]             => :split
  [7, 7, 8, 8]          => :split
  [9, 7, 8, 7]          => :agreed(7)
  [8, 8, 7, 7, 7]       => :agreed(7)
  [0, 0, 8, 8, 9]       => :split
  [8, 8, 9, 9, 0, 0, 0] => :agreed(0)
}

test "only a core that lost a vote is blamed" {
  expect Verdict.agreed(7).blames(8)
  expect not Verdict.agreed(7).blames(7)
  expect not Verdict.split.blames(8)
}
