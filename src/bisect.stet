// Finds the step at which a blamed core went wrong, given only that its signature ended up wrong.
import ./blame { Blame }
import ./chain { Count }
import ./cluster { Cluster }
import ./core { Run }
import ./model { agree_for, never_coincide, result_at, signature_after, step_folds_its_result }

// Returns the position of a step before which the suspect's signature is the same as a witness's,
// and after which it isn't. That's its first wrong result, unless later ones happened to put both
// words of its signature right again.
//
// It keeps one checkpoint for each of the two cores, at the latest place where they're known to
// agree, and resumes from there. So each core runs about one chain's worth of steps in all.
pub fn first_wrong_step(cluster: Cluster, blame: Blame) -> Count {
  spec chain = blame.chain
  spec one = cluster.faults_of(blame.suspect)
  spec other = blame.witness_faults(cluster, 0)
  claim terminates
  claim if blame.holds_in(cluster) {
    result < chain.length and result_at(one, chain, result) != result_at(other, chain, result)
  }

  claim if blame.holds_in(cluster) and never_coincide(one, other, chain) {
    agree_for(one, other, chain, result)
  }

  var suspect = Run(cluster.core(blame.suspect), blame.chain)
  var witness = Run(cluster.core(blame.witnesses[0]), blame.chain)
  var differs_at = blame.chain.length
  while differs_at - suspect.position > 1 {
    invariant suspect.is_of(one, chain) and witness.is_of(other, chain)
    invariant suspect.position == witness.position and suspect.signature == witness.signature
    invariant if blame.holds_in(cluster) {
      suspect.position < differs_at <= chain.length
        and signature_after(one, chain, differs_at) != signature_after(other, chain, differs_at)
    }

    middle = suspect.position + (differs_at - suspect.position) / 2
    later_suspect = suspect.resumed_to(middle)
    later_witness = witness.resumed_to(middle)
    if later_suspect.signature == later_witness.signature {
      (suspect, witness) = (later_suspect, later_witness)
    } else {
      differs_at = middle
    }
  }

  spec found = suspect.position
  prove signature_after(one, chain, found) == signature_after(other, chain, found)
  prove if blame.holds_in(cluster) {
    result_at(one, chain, found) != result_at(other, chain, found)
  } by {
    step_folds_its_result(one, chain, found)
    step_folds_its_result(other, chain, found)
  }

  suspect.position
}
