// Runs a chain on all of the cores together. They vote on each step's result, and all go on from
// the winner, so one wrong result never spoils a later one.
import ./chain { Chain, Count, Registers }
import ./cluster { Cluster }
import ./fault { CoreId }
import ./ops { Op, Operation }
import ./signature { Signature, fold }
import ./vote { vote }

pub data Place { chain: Count, step: Count }

// A result that lost its step's vote. Its wrong bits are those that differ from the winner's.
pub data Error { core: CoreId, place: Place, previous: Op?, operation: Operation, wrong_bits: u64 }

// The cores, partway through a chain. They all have the same registers and signature.
pub type Lockstep {
  chain: Chain,
  registers: Registers,
  previous: Op? = none,
  pub readonly position: Count = 0,
  pub readonly signature: Signature = Signature {},
}

pub fn Lockstep.new(chain: Chain) -> Lockstep {
  Lockstep { chain, registers: chain.first_registers() }
}

pub fn Lockstep.place(self) -> Place { Place { chain: @chain.number, step: @position } }

// Does the next step, and returns its errors in the cores' order. If no result wins, it returns
// none and stays where it is.
pub fn Lockstep.step(edit self, cluster: Cluster) -> List<Error>? {
  require cluster.size >= 2

  step = @chain.step(@position)
  operation = step.operation(@registers)
  var errors = List<Error>()
  winner = match cluster.answers_to(@previous, operation) {
    :unanimous(answer) => answer
    :by_core(answers) => {
      :agreed(agreed) = vote(answers) else return none
      for core, answer in answers {
        if answer == agreed { continue }
        wrong_bits = answer ^ agreed
        errors.push(Error { core, place: @place(), previous: @previous, operation, wrong_bits })
      }

      agreed
    }
  }

  @registers[step.target] = winner
  @previous = step.op
  @signature = fold(@signature, winner, step.salt)
  @position += 1
  errors
}
