// The simulated cores, some of which may have planted faults.
import ./bank { Bank, lane_count }
import ./chain { Chain }
import ./core { Core }
import ./fault { CoreId, Fault }
import ./signature { Signature }

// As in Core, the faults are private, so that the finder can't look them up.
pub type Cluster {
  pub readonly size: Size,
  faults: Map<CoreId, List<Fault>>,
  faulty_banks: Map<Int, Bank>,
}

pub type NoSuchCore { pub core: CoreId }

pub fn Cluster.new(size: Size, faults: [Fault]) -> Cluster {
  var by_core = Map<CoreId, List<Fault>>(), faulty_banks = Map<Int, Bank>()
  for fault in faults {
    if fault.core >= size { fail NoSuchCore { core: fault.core } }
    by_core.get_or_insert(fault.core, []).push(fault)
    faulty_banks.get_or_insert(fault.core / lane_count, Bank.healthy()).plant(fault)
  }

  Cluster { size, faults: by_core, faulty_banks }
}

// Returns that core as it is after a reset.
pub fn Cluster.core(self, id: CoreId) -> Core {
  require id < @size

  if @faults.get(id) is some(faults) { Core(faults) } else { Core.healthy() }
}

// Runs the chain on every core, and returns the signature that each ends with.
pub fn Cluster.signatures(self, chain: Chain) -> List<Signature> {
  var signatures = List<Signature>()
  for number in 0..@size.ceil_div(lane_count) {
    signatures.extend(
      if @faulty_banks.get(number) is some(bank) {
        bank.signatures(chain)
      } else {
        Bank.healthy().signatures(chain)
      }
    )
  }

  signatures.truncate(@size)  // The last bank may have lanes to spare.
  signatures
}
