// The simulated cores, some of which may have planted faults.
import ./bank { Bank, lane_count }
import ./chain { Chain }
import ./core { Core }
import ./fault { CoreId, Fault }
import ./model { answer_with, final_signature }
import ./ops { Op, Operation }
import ./signature { Signature }

// As in Core, the faults are private, so that the finder can't look them up.
pub type Cluster {
  pub readonly size: Size,
  faults: Map<CoreId, List<Fault>>,
  faulty_banks: Map<Int, Bank>,
}
  // Each core has the same faults in its lane of a bank as when it runs alone.
  claim every id: CoreId { lane_faults(@faulty_banks, id) == core_faults(@faults, id) }

spec fn core_faults(by_core: Map<CoreId, List<Fault>>, id: CoreId) -> [Fault] {
  if by_core.get(id) is some(faults) { faults } else { [] }
}

spec fn lane_faults(banks: Map<Int, Bank>, id: CoreId) -> [Fault] {
  if banks.get(id / lane_count) is some(bank) { bank.faults_in(id % lane_count) } else { [] }
}

pub spec fn Cluster.faults_of(self, id: CoreId) -> [Fault] { core_faults(@faults, id) }

// The signature that this core ends with when it runs the chain alone.
pub spec fn Cluster.signature_of(self, id: CoreId, chain: Chain) -> Signature {
  final_signature(@faults_of(id), chain)
}

pub type NoSuchCore { pub core: CoreId }

pub fn Cluster.new(size: Size, faults: [Fault]) -> Cluster {
  claim fails == faults.any(fault => fault.core >= size)
  claim if succeeds {
    result.size == size and every id: CoreId {
      result.faults_of(id) == faults.filter(fault => fault.core == id)
    }
  }

  var by_core = Map<CoreId, List<Fault>>(), faulty_banks = Map<Int, Bank>()
  for at, fault in faults {
    invariant every id: CoreId {
      core_faults(by_core, id) == faults[..at].filter(each => each.core == id)
    }

    invariant every id: CoreId { lane_faults(faulty_banks, id) == core_faults(by_core, id) }

    if fault.core >= size { fail NoSuchCore { core: fault.core } }
    by_core.get_or_insert(fault.core, []).push(fault)
    faulty_banks.get_or_insert(fault.core / lane_count, Bank.healthy()).plant(fault)
  }

  Cluster { size, faults: by_core, faulty_banks }
}

// Returns that core as it is after a reset.
pub fn Cluster.core(self, id: CoreId) -> Core {
  require id < @size
  claim result.planted() == @faults_of(id) and result.last_op() is none

  if @faults.get(id) is some(faults) { Core(faults) } else { Core.healthy() }
}

// Runs the chain on every core, and returns the signature that each ends with.
pub fn Cluster.signatures(self, chain: Chain) -> List<Signature> {
  claim result.size == @size
  claim every id in 0..@size { result[id] == @signature_of(id, chain) }

  var signatures = List<Signature>()
  for number in 0..@size.ceil_div(lane_count) {
    invariant signatures.size == number * lane_count
    invariant every id in 0..signatures.size { signatures[id] == @signature_of(id, chain) }

    signatures.extend(
      if @faulty_banks.get(number) is some(bank) {
        bank.signatures(chain)
      } else {
        Bank.healthy().signatures(chain)
      }
    )
  }

  signatures.truncate(@size)  // The last bank may have lanes to spare.
  signatures
}

// What the model says that each core gives for an operation, right after the op `previous`.
pub spec fn Cluster.all_answers(self, previous: Op?, operation: Operation) -> [u64] {
  claim result.size == @size
  claim every id in 0..@size {
    result[id] == answer_with(@faults_of(id), previous, operation)
  }

  range_list(0, @size).map(id => answer_with(@faults_of(id), previous, operation))
}

// The same for a short test's last operation, starting from a reset.
pub spec fn Cluster.last_results(self, test: [Operation]) -> [u64] {
  last = test.last() else return []
  @all_answers(test.get(test.size - 2)?.op, last)
}

// Runs a short test on every core, and returns each one's last result.
pub fn Cluster.replay(self, test: [Operation]) -> List<u64> {
  require test.size > 0
  claim result == @last_results(test)

  List.filled_by(@size, id => @core(id).answer_to(test))
}

// What the cores give for one operation. They nearly always agree, and that takes no list.
pub type Answers = unanimous(u64) | by_core(List<u64>)

// Gives the same operation to every core, right after the op `previous`.
pub fn Cluster.answers_to(self, previous: Op?, operation: Operation) -> Answers {
  claim if result is :unanimous(answer) {
    every id in 0..@size { answer == answer_with(@faults_of(id), previous, operation) }
  }

  claim if result is :by_core(answers) { answers == @all_answers(previous, operation) }

  right = operation.op.compute(operation.a, operation.b)
  if not @faulty_banks.any((_, bank) => bank.is_struck(previous, operation)) {
    return :unanimous(right)
  }

  var answers = List<u64>()
  for number in 0..@size.ceil_div(lane_count) {
    invariant answers.size == number * lane_count
    invariant every id in 0..answers.size {
      answers[id] == answer_with(@faults_of(id), previous, operation)
    }

    answers.extend(
      if @faulty_banks.get(number) is some(bank) {
        bank.answers_to(previous, operation)
      } else {
        [right; lane_count]
      }
    )
  }

  answers.truncate(@size)
  :by_core(answers)
}
