import ./chain { Chain }
import ./helpers { cluster_with }
import ./lockstep { Lockstep, Place }
import ./ops { Op }

fn first_finding(cluster: Cluster, core: Size) -> Finding {
  var lockstep = Lockstep(Chain(1, 0, 10_000))
  for _ in 0..10_000 {
    for error in lockstep.step(cluster) else panic("no winner") {
      if error.core == core { return Finding(cluster, error) }
    }
  }

  panic("the fault should strike")
}

test "a planted fault is recovered from one error, on any core" {
  (core, op, after) = (each(0, 1, 2), each(Op.all), each("", ",after=div"))
  fault = Fault.parse("core={core},op={op.mnemonic},a63=1,b4=0,flip=7{after}")
  finding = first_finding(Cluster(3, [fault]), core)
  expect finding.fault() == fault
  expect finding.diagnosis.test.operations.last() == Operation { op, a: 1 << 63, b: 0 }
  expect finding.votes == 2
}

test "an error on a chain's very first step has a test" {
  finding = first_finding(cluster_with(3, ["core=0,op=rotl,flip=0"]), 0)
  expect finding.diagnosed.place.step == 0
  expect finding.diagnosis.test.operations == [Operation { op: :rotate, a: 0, b: 0 }]
}

// These are the faults that mislead a scan's four witnesses, in diagnose.tests.
test "a fault that the first cores share doesn't mislead a vote of all of them" {
  shared_trigger = each("a32-63=0", "a3=0")
  shared_faults = [0, 1, 2].map(core => Fault.parse("core={core},op=mul,{shared_trigger},flip=12"))
  fault = Fault.parse("core=50,op=mul,a3=1,flip=12")
  finding = first_finding(Cluster(100, shared_faults + [fault]), 50)
  expect finding.fault() == fault
  expect finding.votes == if shared_trigger == "a3=0" { 99 } else { 96 }
}

// An add, right after a div, that's wrong in bits 0 and 1.
const sample_error = Error {
  core: 0,
  place: Place { chain: 0, step: 1 },
  previous: :divide,
  operation: Operation { op: :add, a: 1, b: 0 },
  wrong_bits: 0b11,
}

fn fits_sample(terms: Str) -> Bool { fits(Fault.parse("core=0,{terms}"), sample_error) }

test fits_sample {
  "op=add,flip=0-1"                   => true
  "op=add,a0=1,b0=0,flip=1,after=div" => true
  "op=sub,flip=0"                     => false
  "op=add,flip=0,after=mul"           => false
  "op=add,a0=0,flip=0"                => false
  "op=add,flip=1-2"                   => false
}

fn explain_sample(faults: [Str]) -> Bool {
  explain(faults.map(terms => Fault.parse("core=0,op=add,{terms}")), sample_error)
}

test "faults explain an error if those that fit have all of its wrong bits between them" {
  expect explain_sample(["flip=0-1"])
  expect explain_sample(["flip=0", "flip=1"])
  expect explain_sample(["flip=0", "flip=0-1", "flip=5"])
  expect not explain_sample([])
  expect not explain_sample(["flip=0"])
  expect not explain_sample(["flip=0", "flip=1-2"])
  expect not explain_sample(["flip=0", "a0=0,flip=1"])
}
