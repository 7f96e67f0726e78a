// The work that cores are given. A chain is a list of steps on 16 registers, in which each step's
// operands come from earlier results. No step is stored: each is worked out from the seed, the
// chain's number and its own position alone, so it's the same on any thread and in any replay.
import ./ops { Op, Operation }
import ./signature { scramble }

pub const register_count = 16

pub type Register = Int where 0 <= it < register_count
pub type Registers = [u64; register_count]
pub type Count = Int where it >= 0

pub type Chain { key: u64, pub readonly number: Count, pub readonly length: Count }

// SplitMix64's increment.
const stride: u64 = 0x9e37_79b9_7f4a_7c15

inline fn draw(key: u64, position: u64) -> u64 { scramble(key +% position *% stride +% stride) }

pub fn Chain.new(seed: u64, number: Count, length: Count) -> Chain {
  Chain { key: draw(draw(seed, 0), u64(number)), number, length }
}

pub fn Chain.first_registers(self) -> Registers {
  var registers: Registers = [0; register_count]
  for register in 0..register_count { registers[register] = draw(~@key, u64(register)) }
  registers
}

// Sets `target` to `op` of a, which is the register `left`, and b, which `operand_b` makes from the
// register `right`.
pub data Step {
  op: Op,
  target: Register,
  left: Register,
  right: Register,
  kept: u64,
  constant: u64,
  salt: u64,
}

pub inline fn Step.operand_b(self, right: u64) -> u64 { (right & @kept) ^ @constant }

pub fn Step.operation(self, registers: Registers) -> Operation {
  Operation { op: @op, a: registers[@left], b: @operand_b(registers[@right]) }
}

// In half of the steps, b is a register mixed with fresh bits, or the registers would soon decay to
// zeros. In a quarter it's a register as it is, and in a quarter it's a run of ones, which makes
// the long carries and edge values that random words almost never have.
pub inline fn Chain.step(self, position: Count) -> Step {
  choices = draw(@key, u64(position))
  noise = scramble(choices)
  is_noisy = all_ones_if(choices & (1 << 12) != 0)
  is_run = all_ones_if(choices & (3 << 12) == 0)
  run = (u64.max_value() >> Int((choices >> 14) & 63)).rotate_left(Int((choices >> 20) & 63))

  Step {
    op: Op.all[Int(((choices >> 32) * u64(Op.all.size)) >> 32)],
    target: Int(choices & 15),
    left: Int((choices >> 4) & 15),
    right: Int((choices >> 8) & 15),
    kept: ~is_run,
    constant: (noise & is_noisy) | (run & is_run),
    salt: noise,
  }
}

// A mask in place of a branch, which the processor could never predict.
inline fn all_ones_if(condition: Bool) -> u64 { 0 -% u64(Int(condition)) }
