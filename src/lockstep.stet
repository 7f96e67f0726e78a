// Runs a chain on all of the cores together. They vote on each step's result, and all go on from
// the winner, so one wrong result never spoils a later one.
import ./chain { Chain, Count, Registers }
import ./cluster { Cluster }
import ./fault { CoreId }
import ./model { State }
import ./ops { Op, Operation }
import ./signature { Signature, fold }
import ./vote { unanimous_answer_wins, vote, winner_of }
import ./voted { errors_at, voted_state }

pub data Place { chain: Count, step: Count }

// A result that lost its step's vote. Its wrong bits are those that differ from the winner's.
pub data Error { core: CoreId, place: Place, previous: Op?, operation: Operation, wrong_bits: u64 }

// The cores, partway through a chain. They all have the same registers and signature.
pub type Lockstep {
  pub readonly chain: Chain,
  registers: Registers,
  previous: Op? = none,
  pub readonly position: Count = 0,
  pub readonly signature: Signature = Signature {},
}

// It's where the model is after as many steps.
pub spec fn Lockstep.is_of(self, cluster: Cluster, chain: Chain) -> Bool {
  @chain == chain
    and voted_state(cluster, chain, @position)
      == State { registers: @registers, previous: @previous, signature: @signature }
}

pub fn Lockstep.new(chain: Chain) -> Lockstep {
  Lockstep { chain, registers: chain.first_registers() }
}

pub fn Lockstep.place(self) -> Place { Place { chain: @chain.number, step: @position } }

// Does the next step, and returns its errors in the cores' order. If no result wins, it returns
// none and stays where it is.
pub fn Lockstep.step(edit self, cluster: Cluster) -> List<Error>? {
  require cluster.size >= 2
  proved require @is_of(cluster, @chain) and @position < @chain.length

  claim @is_of(cluster, old @chain)
  claim (result is none) == (voted_state(cluster, @chain, old @position + 1) is none)
  claim @position == old @position + Int(result is not none)
  claim if result is some(found) {
    every core: CoreId {
      found.filter(error => error.core == core) == errors_at(cluster, @chain, old @position, core)
    }
  }

  step = @chain.step(@position)
  operation = step.operation(@registers)
  var errors = List<Error>()
  winner = match cluster.answers_to(@previous, operation) {
    :unanimous(answer) => {
      proof unanimous_answer_wins(cluster.all_answers(@previous, operation), answer)
      answer
    }
    :by_core(answers) => {
      :agreed(agreed) = vote(answers) else return none
      for core, answer in answers {
        invariant every id: CoreId {
          errors.filter(error => error.core == id)
            == if id < core { errors_at(cluster, @chain, @position, id) } else { [] }
        }

        if answer == agreed { continue }
        wrong_bits = answer ^ agreed
        errors.push(Error { core, place: @place(), previous: @previous, operation, wrong_bits })
      }

      agreed
    }
  }

  prove winner_of(cluster.all_answers(@previous, operation)) == winner
  @registers[step.target] = winner
  @previous = step.op
  @signature = fold(@signature, winner, step.salt)
  @position += 1
  errors
}
