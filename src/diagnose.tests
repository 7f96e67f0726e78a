import ./blame { compare }
import ./chain { Chain }
import ./helpers { cluster_with }
import ./ops { Op }

fn first_blame(cluster: Cluster, chain: Chain) -> Blame {
  compare(cluster, chain).blames.first() else panic("the fault should strike")
}

test "a planted fault is recovered from its signature alone" {
  op = each(Op.all)
  cluster = cluster_with(3, ["core=2,op={op.mnemonic},a63=1,b4-5=0,flip=7"])
  diagnosis = diagnose(cluster, first_blame(cluster, Chain(5, 0, 1000))) else panic("no test")
  expect diagnosis.test.operations == [Operation { op, a: 1 << 63, b: 0 }]
  expect "{diagnosis.trigger}" == "a63=1,b4-5=0"
}

test "a fault on a chain's very first step has a test" {
  cluster = cluster_with(3, ["core=0,op=rotl,flip=0"])
  diagnosis = diagnose(cluster, first_blame(cluster, Chain(1, 0, 1))) else panic("no test")
  expect diagnosis.step == 0
  expect diagnosis.test.operations == [Operation { op: :rotate, a: 0, b: 0 }]
}

test "no test is made up for a failure that doesn't repeat" {
  blame = first_blame(cluster_with(3, ["core=0,op=add,flip=0"]), Chain(1, 0, 100))
  expect diagnose(cluster_with(3, []), blame) is none
}

test "shrinking doesn't swap the first error for a fault that never struck" {
  cluster = cluster_with(3, ["core=1,op=mul,a3=1,flip=12", "core=1,op=mul,a0-63=0,b0-63=0,flip=40"])
  diagnosis = diagnose(cluster, first_blame(cluster, Chain(1, 0, 100))) else panic("no test")
  expect diagnosis.test.suspect_answer ^ diagnosis.test.agreed_answer == 1 << 12
  expect diagnosis.test.operations == [Operation { op: :multiply, a: 8, b: 0 }]
  expect "{diagnosis.trigger}" == "a3=1"
}

test "shrinking doesn't swap the suspect's error for one that its witnesses share" {
  shared_faults = [0, 1, 2].map(core => Fault.parse("core={core},op=mul,a0-63=0,b0-63=0,flip=40"))
  cluster = Cluster(100, shared_faults + [Fault.parse("core=50,op=mul,a3=1,flip=12")])
  diagnosis = diagnose(cluster, first_blame(cluster, Chain(1, 0, 100))) else panic("no test")
  expect diagnosis.test.operations == [Operation { op: :multiply, a: 8, b: 0 }]
  expect "{diagnosis.trigger}" == "a3=1"
}
