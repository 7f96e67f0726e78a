// Finds the step at which a blamed core went wrong, given only that its signature ended up wrong.
import ./blame { Blame }
import ./chain { Count }
import ./cluster { Cluster }
import ./core { Run }

// Returns the position of a step before which the suspect's signature is the same as a witness's,
// and after which it isn't. That's its first wrong result, unless later ones happened to put all 64
// bits of its signature right again.
//
// It keeps one checkpoint for each of the two cores, at the latest place where they're known to
// agree, and resumes from there. So each core runs about one chain's worth of steps in all.
pub fn first_wrong_step(cluster: Cluster, blame: Blame) -> Count {
  var suspect = Run(cluster.core(blame.suspect), blame.chain)
  var witness = Run(cluster.core(blame.witnesses[0]), blame.chain)
  var differs_at = blame.chain.length
  while differs_at - suspect.position > 1 {
    middle = suspect.position + (differs_at - suspect.position) / 2
    later_suspect = suspect.resumed_to(middle)
    later_witness = witness.resumed_to(middle)
    if later_suspect.signature == later_witness.signature {
      (suspect, witness) = (later_suspect, later_witness)
    } else {
      differs_at = middle
    }
  }

  suspect.position
}
