import ./core { Core, Run }
import ./helpers { canceling_pair, cluster_with }

// Seed 1's first chain begins with a rotl and a copyrev.
fn first_losers(size: Size, faults: [Str]) -> List<(CoreId, u64)>? {
  var lockstep = Lockstep(Chain(1, 0, 1))
  (try lockstep.step(cluster_with(size, faults))).map(error => (error.core, error.wrong_bits))
}

test "each result that loses is an error, in the bits that differ from the winner's" {
  expect first_losers(2, []) == []
  expect first_losers(3, ["core=0,op=copyrev,flip=0"]) == []
  expect first_losers(3, ["core=0,op=rotl,flip=0-1"]) == [(0, 3)]
  expect first_losers(19, ["core=18,op=rotl,flip=2", "core=7,op=rotl,flip=0"]) == [(7, 1), (18, 4)]
}

test "the largest group wins a step, even if it's wrong or isn't a majority" {
  twins = ["core=0,op=rotl,flip=0", "core=1,op=rotl,flip=0"]
  expect first_losers(3, twins) == [(2, 1)]
  expect first_losers(4, [twins[0], twins[1], "core=2,op=rotl,flip=1"]) == [(2, 3), (3, 1)]
  expect first_losers(2, twins) == []
}

test "a tie has no winner, and nor has a lone core" {
  expect first_losers(4, ["core=0,op=rotl,flip=0", "core=1,op=rotl,flip=0"]) is none
  expect first_losers(3, ["core=0,op=rotl,flip=0", "core=1,op=rotl,flip=1"]) is none
  expect first_losers(2, ["core=0,op=rotl,flip=0"]) is none
}

test "the cores go on from the winning results, so they keep to the healthy chain" (seed: u64) {
  cluster = cluster_with(3, ["core=0,op=add,flip=0", "core=2,op=sub,after=add,flip=1"])
  chain = Chain(seed, 0, 300)
  var lockstep = Lockstep(chain), healthy = Run(Core.healthy(), chain), previous: Op? = none
  for step in 0..chain.length {
    operation = healthy.step().0
    error = Error { core: 0, place: Place { chain: 0, step }, previous, operation, wrong_bits: 1 }
    expected: List<Error> = match (previous, operation.op) {
      (_, :add) => [error]
      (some(:add), :subtract) => [Error { ..error, core: 2, wrong_bits: 2 }]
      else => []
    }

    expect lockstep.step(cluster) == expected
    expect lockstep.signature == healthy.signature
    previous = operation.op
  }
}

test "errors that are crafted to cancel out are both seen" {
  cluster = Cluster(3, canceling_pair)
  var lockstep = Lockstep(Chain(11, 0, 2))
  for fault in canceling_pair {
    expect lockstep.step(cluster)?.first()?.wrong_bits == fault.flips
  }
}
