// Gives one chain to every core, and blames those that the others outvote.
import ./chain { Chain }
import ./cluster { Cluster }
import ./fault { CoreId }
import ./signature { Signature }
import ./vote { Verdict, vote, votes_for }

// Short tests are later put to a vote of these witnesses and the suspect. With four, it doesn't
// matter if one of them has a fault of its own, and the cost doesn't grow with the cluster.
const max_witnesses = 4

// Only `compare` makes one.
pub type Blame {
  pub readonly chain: Chain,
  pub readonly suspect: CoreId,
  pub readonly witnesses: List<CoreId>,
}

// At least two different cores have one signature, and the suspect has another.
pub spec fn is_justified(blame: Blame, signatures: [Signature]) -> Bool {
  blame.suspect < signatures.size
    and blame.witnesses.size >= 2
    and (every i in 1..blame.witnesses.size { blame.witnesses[i - 1] < blame.witnesses[i] })
    and (every witness in blame.witnesses { witness < signatures.size })
    and every witness in blame.witnesses {
      signatures[witness] == signatures[blame.witnesses[0]]
        and signatures[witness] != signatures[blame.suspect]
    }
}

pub data Comparison { verdict: Verdict, blames: List<Blame> }

pub fn compare(cluster: Cluster, chain: Chain) -> Comparison {
  claim result.verdict == vote(cluster.signatures(chain))
  claim every blame in result.blames {
    blame.chain == chain and is_justified(blame, cluster.signatures(chain))
  }

  // It blames just those who lost the vote.
  claim result.blames.map(blame => Int(blame.suspect))
    == range_list(0, cluster.signatures(chain).size)
      .filter(id => result.verdict.blames(cluster.signatures(chain)[id]))

  signatures = cluster.signatures(chain)
  verdict = vote(signatures)
  :agreed(winner) = verdict else return Comparison { verdict, blames: [] }

  witnesses = first_witnesses(signatures, winner)
  var blames = List<Blame>()
  for suspect, signature in signatures {
    if verdict.blames(signature) { blames.push(Blame { chain, suspect, witnesses }) }
  }

  Comparison { verdict, blames }
}

fn first_witnesses(signatures: [Signature], winner: Signature) -> List<CoreId> {
  claim result.size == min(votes_for(signatures, winner), max_witnesses)
  claim every i in 1..result.size { result[i - 1] < result[i] }
  claim every id in result { id < signatures.size and signatures[id] == winner }

  var witnesses = List<CoreId>()
  for id, signature in signatures {
    if signature == winner and witnesses.size < max_witnesses { witnesses.push(id) }
  }

  witnesses
}
