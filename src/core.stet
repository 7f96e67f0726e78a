// One simulated core, doing one operation at a time.
import ./chain { Chain, Count, Registers }
import ./fault { Fault }
import ./ops { Op, Operation }
import ./signature { Signature, fold }

// The fields are private, so that the finder can only learn of a fault by running into it.
pub type Core { faults: List<Fault>, previous: Op? = none }

pub fn Core.new(take faults: List<Fault>) -> Core { Core { faults } }

pub fn Core.healthy() -> Core { Core([]) }

pub fn Core.execute(edit self, operation: Operation) -> u64 {
  var damage: u64 = 0
  for fault in @faults {
    if fault.op == operation.op { damage |= fault.damage(@previous, operation.a, operation.b) }
  }

  @previous = operation.op
  operation.op.compute(operation.a, operation.b) ^ damage
}

// Runs a short test, and returns its last result. Any earlier operations only set the scene.
pub fn Core.answer_to(self, test: [Operation]) -> u64 {
  require test.size > 0

  var core = copy self
  for operation in test[..test.size - 1] { _ = core.execute(operation) }
  core.execute(test[test.size - 1])
}

// A core that's partway through a chain. A copy of one is a checkpoint to resume from.
pub type Run {
  core: Core,
  chain: Chain,
  registers: Registers,
  pub readonly position: Count = 0,
  pub readonly signature: Signature = 0,
}

pub fn Run.new(take core: Core, chain: Chain) -> Run {
  Run { core, chain, registers: chain.first_registers() }
}

// Does the next step, and returns its operation and this core's answer.
pub fn Run.step(edit self) -> (Operation, u64) {
  step = @chain.step(@position)
  operation = step.operation(@registers)
  answer = @core.execute(operation)
  @registers[step.target] = answer
  @signature = fold(@signature, answer, step.salt)
  @position += 1
  (operation, answer)
}

// Returns the checkpoint after `position` steps.
pub fn Run.resumed_to(self, position: Count) -> Run {
  require @position <= position

  var later = self
  while later.position < position { _ = later.step() }
  later
}
