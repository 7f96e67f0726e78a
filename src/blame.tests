import tasks
import ./helpers { cluster_with }

const work = Chain(1, 0, 200)

fn suspects(size: Size, faults: [Str]) -> List<CoreId> {
  compare(cluster_with(size, faults), work).blames.map(blame => blame.suspect)
}

test "healthy cores agree" { expect suspects(each(2, 3, 9), []) == [] }

test "a faulty core is blamed by the first four of those that agree" {
  expect compare(cluster_with(8, ["core=1,op=add,flip=0"]), work).blames
    == [Blame { chain: work, suspect: 1, witnesses: [0, 2, 3, 4] }]
}

test "one core's word against another's blames neither" {
  expect suspects(2, ["core=1,op=add,flip=0"]) == []
  expect suspects(3, ["core=1,op=add,flip=0", "core=2,op=add,flip=1"]) == []
}

test "two cores with the same fault don't get healthy ones blamed" {
  twins: List<Str> = ["core=0,op=add,flip=0", "core=1,op=add,flip=0"]
  expect suspects(4, twins) == []
  expect suspects(5, twins) == [0, 1]
}

test "two healthy cores are enough against faults that differ" {
  expect suspects(4, ["core=0,op=add,flip=0", "core=3,op=add,flip=1"]) == [0, 3]
}

test "a fault that the work never triggers isn't blamed" {
  expect suspects(3, ["core=0,op=add,a0-20=1,a21-40=0,a41-63=1,b0-63=0,flip=0"]) == []
}

test "a large cluster is compared quickly, though its faulty cores come first" {
  fault = Fault.parse("core=0,op=rotl,flip=0")
  cluster = Cluster(400_000, List.filled_by(100_000, core => Fault { ..fault, core }))
  blamed = tasks.isolated(limits: tasks.Limits { cpu: :total(2s) }, () => {
    compare(cluster, Chain(1, 0, 1)).blames.size
  })

  expect blamed == 100_000
}
