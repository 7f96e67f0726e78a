// Votes on one chain's steps, and records the errors.
import ./chain { Chain, Count }
import ./cluster { Cluster }
import ./fault { CoreId }
import ./lockstep { Lockstep, Place }
import ./record { KnownFaults, Suspects, add_errors, are_set_against, history_of }
import ./voted { chain_errors, chain_splits, chain_sum, split_ends_chain }

pub type Ending =
  | finished(u64)  // Every step had a winner, and this is the sum in the chain's signature.
  | split(Place)   // This step had no winner.

pub spec fn Ending.is_of(self, cluster: Cluster, chain: Chain) -> Bool {
  splits = chain_splits(cluster, chain, chain.length)
  match self {
    :finished(sum) => splits.is_empty() and chain_sum(cluster, chain) == sum
    :split(place) => splits == [place] and chain_sum(cluster, chain) == 0
  }
}

// The suspects have their earlier errors, and then those of the chain's first steps.
pub spec fn has_recorded(
  suspects: Suspects,
  earlier: Suspects,
  cluster: Cluster,
  chain: Chain,
  steps: Count,
) -> Bool {
  every core: CoreId {
    history_of(suspects, core)
      == history_of(earlier, core) + chain_errors(cluster, chain, steps, core)
  }
}

// Runs the whole chain without a pause.
pub fn record_chain(
  edit suspects: Suspects,
  cluster: Cluster,
  chain: Chain,
  known: KnownFaults,
) -> Ending {
  proved require are_set_against(suspects, known)
  claim are_set_against(suspects, known) and result.is_of(cluster, chain)
  claim has_recorded(suspects, old suspects, cluster, chain, chain.length)

  spec earlier = suspects
  var lockstep = Lockstep(chain), steps_left: Count = chain.length
  record_steps(edit lockstep, edit suspects, edit steps_left, cluster, known, proof_only(earlier))
    else panic("a chain should end within its length")
}

// A chain that can be left between any two steps. It keeps its errors to itself until it ends.
pub type OpenChain { lockstep: Lockstep, pub readonly suspects: Suspects = Map() }

pub spec fn OpenChain.is_of(self, cluster: Cluster, chain: Chain, known: KnownFaults) -> Bool {
  @lockstep.is_of(cluster, chain)
    and @lockstep.position <= chain.length
    and are_set_against(@suspects, known)
    and has_recorded(@suspects, Map(), cluster, chain, @lockstep.position)
}

pub fn OpenChain.new(chain: Chain) -> OpenChain { OpenChain { lockstep: Lockstep(chain) } }

// This is quicker than making a new one, which matters for very short chains.
pub fn OpenChain.start_over(edit self, chain: Chain) {
  proved require @suspects.is_empty()

  @lockstep = Lockstep(chain)
}

// Goes on until the chain ends. Returns none if `steps_left` runs out first.
pub fn OpenChain.resume(
  edit self,
  edit steps_left: Count,
  cluster: Cluster,
  known: KnownFaults,
) -> Ending? {
  spec chain = (old @lockstep).chain
  proved require @is_of(cluster, chain, known)
  claim @is_of(cluster, chain, known)
  claim if result is some(ending) {
    ending.is_of(cluster, chain) and has_recorded(@suspects, Map(), cluster, chain, chain.length)
  }

  record_steps(edit @lockstep, edit @suspects, edit steps_left, cluster, known, proof_only(Map()))
}

// Each vote takes one of `steps_left`. `earlier` is only for the claims.
fn record_steps(
  edit lockstep: Lockstep,
  edit suspects: Suspects,
  edit steps_left: Count,
  cluster: Cluster,
  known: KnownFaults,
  earlier: ProofOnly<Suspects>,
) -> Ending? {
  spec chain = (old lockstep).chain
  proved require lockstep.is_of(cluster, chain) and lockstep.position <= chain.length
  proved require are_set_against(suspects, known)
  proved require has_recorded(suspects, earlier, cluster, chain, lockstep.position)
  claim lockstep.is_of(cluster, chain) and lockstep.position <= chain.length
  claim are_set_against(suspects, known)
  claim has_recorded(suspects, earlier, cluster, chain, lockstep.position)
  claim if result is some(ending) {
    ending.is_of(cluster, chain) and has_recorded(suspects, earlier, cluster, chain, chain.length)
  }

  // It only pauses when it has had all of those steps, and the chain has more.
  claim if result is none {
    old lockstep.position + old steps_left == lockstep.position < chain.length
  }

  while lockstep.position < lockstep.chain.length {
    invariant lockstep.position + steps_left == old lockstep.position + old steps_left

    if steps_left == 0 { return none }
    steps_left -= 1
    errors = lockstep.step(cluster) else {
      proof split_ends_chain(cluster, chain, lockstep.position, chain.length)
      return :split(lockstep.place())
    }

    add_errors(edit suspects, errors, known)
  }

  :finished(lockstep.signature.sum)
}
