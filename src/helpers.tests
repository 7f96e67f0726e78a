// What the tests of several modules share.
import sim
import ./chain { Chain, Count }
import ./cluster { Cluster }
import ./core { Core, Run }
import ./fault { CoreId, Fault }
import ./ops { Op, Operation }
import ./trigger { Operand, Pattern, Trigger }

pub fn cluster_with(size: Size, faults: [Str]) -> Cluster {
  Cluster(size, faults.map(text => Fault.parse(text)))
}

pub fn core_with(faults: [Str]) -> Core { Core(faults.map(text => Fault.parse(text))) }

// These were found by undoing `scramble`. They spoil the first two steps of seed 11's first chain,
// and each moves the sum by 2^63. The first's salt is even, so they leave no trail either.
pub const canceling_pair: List<Fault> = [
  Fault { core: 1, op: :multiply, trigger: Trigger {}, flips: 0x4bac_e683_b340_6c62 },
  Fault { core: 1, op: :bit_xor, trigger: Trigger {}, flips: 0xf2c8_44a4_a972_db84 },
]

// It strikes that op with just those operands.
pub fn fault_on(operation: Operation, core: CoreId, flips: u64) -> Fault {
  trigger = Trigger {
    a: Pattern { mask: u64.max_value(), values: operation.a },
    b: Pattern { mask: u64.max_value(), values: operation.b },
  }

  Fault { core, op: operation.op, trigger, flips }
}

// Draws that many conditions, each on one of an operand's `low_bits` lowest bits. One in
// `set_one_in` asks for a set bit. A later condition on the same bit replaces an earlier one.
pub fn draw_trigger(conditions: Size, low_bits: Size, set_one_in: Size) -> Trigger {
  var trigger = Trigger {}
  for _ in 0..conditions {
    trigger.add(sim.one_of(Operand.all), u64(1) << Sim.below(low_bits), Sim.below(set_one_in) == 0)
  }

  trigger
}

// Draws a fault's `after`, which is an op one time in that many.
pub fn draw_after(one_in: Size) -> Op? {
  if Sim.below(one_in) == 0 { sim.one_of(Op.all) } else { none }
}

// For each of the chain's steps, those of the faults that strike a healthy core's operation.
pub fn strikers_by_step(faults: [Fault], chain: Chain) -> List<List<Fault>> {
  var run = Run(Core.healthy(), chain), previous: Op? = none, strikers = List<List<Fault>>()
  for _ in 0..chain.length {
    Operation { op, a, b } = run.step().0
    strikers.push(faults.filter(fault => fault.op == op and fault.damage(previous, a, b) != 0))
    previous = op
  }

  strikers
}

// The steps at which the core's result isn't the right one for the operands that it had.
pub fn wrong_steps(core: Core, chain: Chain) -> List<Count> {
  var run = Run(core, chain), positions = List<Count>()
  for position in 0..chain.length {
    (operation, answer) = run.step()
    if answer != operation.op.compute(operation.a, operation.b) { positions.push(position) }
  }

  positions
}
