// Gives one chain to every core, and blames those that the others outvote.
import ./chain { Chain }
import ./cluster { Cluster }
import ./fault { CoreId, Fault }
import ./model { healthy_signature }
import ./signature { Signature }
import ./vote { Verdict, vote, votes_for, winner_of }

// Short tests are later put to a vote of these witnesses and the suspect. With four, it doesn't
// matter if one of them has a fault of its own, and the cost doesn't grow with the cluster.
const max_witnesses = 4

// Only `compare` makes one.
pub type Blame {
  pub readonly chain: Chain,
  pub readonly suspect: CoreId,
  pub readonly witnesses: List<CoreId>,
}

// At least two different cores have one signature, and the suspect has another.
pub spec fn is_justified(blame: Blame, signatures: [Signature]) -> Bool {
  blame.suspect < signatures.size
    and blame.witnesses.size >= 2
    and (every i in 1..blame.witnesses.size { blame.witnesses[i - 1] < blame.witnesses[i] })
    and (every witness in blame.witnesses { witness < signatures.size })
    and every witness in blame.witnesses {
      signatures[witness] == signatures[blame.witnesses[0]]
        and signatures[witness] != signatures[blame.suspect]
    }
}

// What each core gives when it runs the chain alone.
pub spec fn all_signatures(cluster: Cluster, chain: Chain) -> [Signature] {
  claim result.size == cluster.size
  claim every id in 0..cluster.size { result[id] == cluster.signature_of(id, chain) }

  range_list(0, cluster.size).map(id => cluster.signature_of(id, chain))
}

pub spec fn winner_on(cluster: Cluster, chain: Chain) -> Signature? {
  winner_of(all_signatures(cluster, chain))
}

pub spec fn is_outvoted(cluster: Cluster, chain: Chain, id: CoreId) -> Bool {
  id < cluster.size
    and winner_on(cluster, chain) is some(winner)
    and cluster.signature_of(id, chain) != winner
}

// The suspect really loses the vote on that chain, and the witnesses are the first cores to win it.
pub spec fn Blame.holds_in(self, cluster: Cluster) -> Bool {
  signatures = all_signatures(cluster, @chain)
  is_justified(self, signatures)
    and is_outvoted(cluster, @chain, @suspect)
    and winner_of(signatures) is some(winner)
    and @witnesses == cores_giving(signatures, winner).first_items(max_witnesses)
}

pub spec fn Blame.witness_faults(self, cluster: Cluster, at: Int) -> [Fault] {
  if @witnesses.get(at) is some(id) { cluster.faults_of(id) } else { [] }
}

spec fn cores_giving(signatures: [Signature], signature: Signature) -> [Int] {
  range_list(0, signatures.size).filter(id => signatures[id] == signature)
}

pub data Comparison { verdict: Verdict<Signature>, blames: List<Blame> }

pub fn compare(cluster: Cluster, chain: Chain) -> Comparison {
  claim result.verdict == vote(cluster.signatures(chain))
  claim every blame in result.blames {
    blame.chain == chain and is_justified(blame, cluster.signatures(chain))
  }

  // It blames just those who lost the vote.
  claim result.blames.map(blame => Int(blame.suspect))
    == range_list(0, cluster.signatures(chain).size)
      .filter(id => result.verdict.blames(cluster.signatures(chain)[id]))

  // The same, in terms of what each core gives when it runs alone.
  claim winner_on(cluster, chain) == if result.verdict is :agreed(winner) { winner } else { none }
  claim every blame in result.blames { blame.holds_in(cluster) }
  claim every id: CoreId {
    result.blames.count(blame => blame.suspect == id) == Int(is_outvoted(cluster, chain, id))
  }

  signatures = cluster.signatures(chain)
  prove signatures == all_signatures(cluster, chain)
  verdict = vote(signatures)
  :agreed(winner) = verdict else return Comparison { verdict, blames: [] }

  witnesses = first_witnesses(signatures, winner)
  var blames = List<Blame>()
  for suspect, signature in signatures {
    invariant every id: CoreId {
      blames.count(blame => blame.suspect == id)
        == Int(id < suspect and is_outvoted(cluster, chain, id))
    }

    if verdict.blames(signature) { blames.push(Blame { chain, suspect, witnesses }) }
  }

  Comparison { verdict, blames }
}

fn first_witnesses(signatures: [Signature], winner: Signature) -> List<CoreId> {
  claim result == cores_giving(signatures, winner).first_items(max_witnesses)
  claim result.size == min(votes_for(signatures, winner), max_witnesses)
  claim every i in 1..result.size { result[i - 1] < result[i] }
  claim every id in result { id < signatures.size and signatures[id] == winner }

  var witnesses = List<CoreId>()
  for id, signature in signatures {
    invariant witnesses
      == range_list(0, id).filter(each => signatures[each] == winner).first_items(max_witnesses)

    if signature == winner and witnesses.size < max_witnesses { witnesses.push(id) }
  }

  witnesses
}

pub spec fn most_are_right(cluster: Cluster, chain: Chain) -> Bool {
  cluster.size >= 3
    and 2 * votes_for(all_signatures(cluster, chain), healthy_signature(chain)) > cluster.size
}

// If most cores give the healthy signature, it wins, and just the other cores are outvoted.
pub proof fn right_majority_wins(cluster: Cluster, chain: Chain) {
  require most_are_right(cluster, chain)

  claim winner_on(cluster, chain) == healthy_signature(chain)
  claim every id in 0..cluster.size {
    is_outvoted(cluster, chain, id) == (cluster.signature_of(id, chain) != healthy_signature(chain))
  }
}
