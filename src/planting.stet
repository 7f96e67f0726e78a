// Makes up faults from a seed, for trying the finder without writing any.
import random
import ./fault { Fault }
import ./ops { Op }
import ./trigger { Operand, Trigger }

// With this many bits, a fault spoils roughly one in 250 to one in 16,000 of its op's results, so
// the default workload nearly always meets it.
const fewest_trigger_bits = 8
const most_trigger_bits = 14

// Each is in a different core, and they're in the cores' order.
pub fn random_faults(seed: u64, core_count: Size, count: Size) -> List<Fault> {
  require count <= core_count

  var rng = random.new(seed), faults = List<Fault>()
  for core in rng.sample(List.filled_by(core_count, id => id), count).sorted() {
    op = Op.all[rng.below(Op.all.size)]
    trigger = random_trigger(edit rng)
    flips = u64(1) << rng.below(64)
    after: Op? = if rng.below(4) == 0 { Op.all[rng.below(Op.all.size)] } else { none }
    faults.push(Fault { core, op, trigger, flips, after })
  }

  faults
}

fn random_trigger(edit rng: random.Rng) -> Trigger {
  bit_count = fewest_trigger_bits + rng.below(most_trigger_bits - fewest_trigger_bits + 1)
  var trigger = Trigger {}
  while trigger.bit_count() < bit_count {
    trigger.add(Operand.all[rng.below(2)], u64(1) << rng.below(64), rng.below(2) == 1)
  }

  trigger
}
