// The simulated cores, some of which may have planted faults.
import ./chain { Chain }
import ./core { Core, Run }
import ./fault { CoreId, Fault }
import ./signature { Signature }

// As in Core, the faults are private, so that the finder can't look them up.
pub type Cluster { pub readonly size: Size, faults: Map<CoreId, List<Fault>> }

pub type NoSuchCore { pub core: CoreId }

pub fn Cluster.new(size: Size, faults: [Fault]) -> Cluster {
  var by_core = Map<CoreId, List<Fault>>()
  for fault in faults {
    if fault.core >= size { fail NoSuchCore { core: fault.core } }
    by_core.get_or_insert(fault.core, []).push(fault)
  }

  Cluster { size, faults: by_core }
}

// Returns that core as it is after a reset.
pub fn Cluster.core(self, id: CoreId) -> Core {
  require id < @size

  if @faults.get(id) is some(faults) { Core(faults) } else { Core.healthy() }
}

// Runs the chain on every core, and returns the signature that each ends with.
pub fn Cluster.signatures(self, chain: Chain) -> List<Signature> {
  List.filled_by(@size, id => Run(@core(id), chain).resumed_to(chain.length).signature)
}
