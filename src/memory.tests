// Each test gives a short run and a long one the same memory, and fails if either goes over it.
import tasks
import ./audit { audit }
import ./blame { compare }
import ./chain { Chain }
import ./cluster { Cluster }
import ./diagnose { diagnose }
import ./fault { Fault }
import ./helpers { cluster_with }
import ./ops { Op }
import ./scan { scan }
import ./workload { Workload }

fn kilobytes(count: Int) -> tasks.Limits { tasks.Limits { memory: count * 1024 } }

test "more chains take no more memory, though many are blamed or tied" {
  workload = Workload { seed: 1, chains: each(256, 30_000), steps: 4 }
  cluster = cluster_with(3, ["core=1,op=add,flip=0", "core=2,op=xor,flip=0"])
  tally = tasks.isolated(limits: kilobytes(200), () => scan(cluster, workload, 1))
  expect tally.suspects.size == 2
  expect tally.splits.count > 0
}

test "more rounds take no more memory, in a run that looks for a suspect and only meets ties" {
  workload = Workload { seed: 1, chains: each(256, 30_000), steps: 4, stops_early: true }
  cluster = cluster_with(2, ["core=1,op=add,flip=0"])
  expect tasks.isolated(limits: kilobytes(200), () => scan(cluster, workload, 1).chains)
    == workload.chains
  expect tasks.isolated(limits: kilobytes(100), () => audit(cluster, workload, 1).survey.chains)
    == workload.chains
}

// Each part keeps its own evidence against every suspect, so a large cluster has to have few parts.
test "more chains take no more memory when there are many suspects" {
  workload = Workload { seed: 1, chains: each(4, 256), steps: 2 }
  faults = List.filled_by(2000, core => {
    Op.all.map(op => Fault.parse("core={core},op={op.mnemonic},flip=0"))
  })

  cluster = Cluster(4096, faults.join([]))
  expect tasks.isolated(limits: kilobytes(3000), () => scan(cluster, workload, 1).suspects.size)
    == 2000
}

test "a longer chain takes no more memory to run, or to diagnose near its end" {
  (steps, trigger, first_error) =
    each((30, "a0=1", 17), (130_000, "a0-7=1,a11=0,a12=1,b0=0,b1=1,b2=0,b9=1", 124_539))

  cluster = cluster_with(3, ["core=1,op=mul,{trigger},flip=0"])
  step = tasks.isolated(limits: kilobytes(32), () => {
    blame = try compare(cluster, Chain(1, 0, steps)).blames.first()
    diagnose(cluster, blame)?.step
  })

  expect step == first_error
}

// Core 1 has more faults than are listed, so some of its errors are never explained.
test "a longer audit takes no more memory, however many errors and ties it meets" {
  (chains, steps) = each((32, 30), (10_000, 8), (1, 50_000))
  faults = Op.all.map(op => Fault.parse("core=1,op={op.mnemonic},flip=0"))
  cluster = Cluster(each(2, 3), faults)
  workload = Workload { seed: 1, chains, steps }
  survey = tasks.isolated(limits: kilobytes(100), () => audit(cluster, workload, 1).survey)
  if cluster.size == 2 {
    expect survey.splits.count == chains
  } else {
    expect survey.suspects[1].errors == chains * steps
    expect survey.suspects[1].unexplained.count > 0
  }
}
