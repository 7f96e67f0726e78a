// One simulated core, doing one operation at a time.
import ./chain { Chain, Count, Registers }
import ./fault { Fault }
import ./model { State, answer_with, damage_by, operation_at, result_at, state_after }
import ./ops { Op, Operation }
import ./signature { Signature, fold }

// The fields are private, so that the finder can only learn of a fault by running into it.
pub type Core { faults: List<Fault>, previous: Op? = none }

// Only claims can look at these.
pub spec fn Core.planted(self) -> [Fault] { @faults }
pub spec fn Core.last_op(self) -> Op? { @previous }

pub fn Core.new(take faults: List<Fault>) -> Core { Core { faults } }

pub fn Core.healthy() -> Core { Core([]) }

pub fn Core.execute(edit self, operation: Operation) -> u64 {
  claim result == answer_with(@faults, old @previous, operation)
  claim @previous == operation.op and @faults == old @faults

  var damage: u64 = 0
  for at, fault in @faults {
    invariant damage == damage_by(@faults[..at], @previous, operation)

    if fault.op == operation.op { damage |= fault.damage(@previous, operation.a, operation.b) }
  }

  @previous = operation.op
  operation.op.compute(operation.a, operation.b) ^ damage
}

// What the model says that this core gives for a short test's last operation.
pub spec fn Core.last_result(self, test: [Operation]) -> u64 {
  last = test.last() else return 0
  previous: Op? = if test.size > 1 { test[test.size - 2].op } else { @previous }
  answer_with(@faults, previous, last)
}

// Runs a short test, and returns its last result. Any earlier operations only set the scene.
pub fn Core.answer_to(self, test: [Operation]) -> u64 {
  require test.size > 0
  claim result == @last_result(test)

  var core = copy self
  for operation in test[..test.size - 1] { _ = core.execute(operation) }
  core.execute(test[test.size - 1])
}

// A core that's partway through a chain. A copy of one is a checkpoint to resume from.
pub type Run {
  core: Core,
  chain: Chain,
  registers: Registers,
  pub readonly position: Count = 0,
  pub readonly signature: Signature = Signature {},
}
  // However it was stopped and resumed, it's where the model is after as many steps.
  claim State { registers: @registers, previous: @core.previous, signature: @signature }
    == state_after(@core.faults, @chain, @position)

pub spec fn Run.is_of(self, faults: [Fault], chain: Chain) -> Bool {
  @core.faults == faults and @chain == chain
}

pub fn Run.new(take core: Core, chain: Chain) -> Run {
  proved require core.last_op() is none
  claim result.is_of(core.planted(), chain) and result.position == 0

  Run { core, chain, registers: chain.first_registers() }
}

// Does the next step, and returns its operation and this core's answer.
pub fn Run.step(edit self) -> (Operation, u64) {
  claim result.0 == operation_at(@core.faults, @chain, old @position)
  claim result.1 == result_at(@core.faults, @chain, old @position)
  claim @is_of(old @core.faults, old @chain) and @position == old @position + 1
  claim never allocates

  step = @chain.step(@position)
  operation = step.operation(@registers)
  answer = @core.execute(operation)
  @registers[step.target] = answer
  @signature = fold(@signature, answer, step.salt)
  @position += 1
  (operation, answer)
}

// Returns the checkpoint after `position` steps.
pub fn Run.resumed_to(self, position: Count) -> Run {
  require @position <= position
  claim result.is_of(@core.faults, @chain) and result.position == position

  var later = self
  while later.position < position { _ = later.step() }
  later
}
