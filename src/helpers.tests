import ./cluster { Cluster }
import ./core { Core }
import ./fault { Fault }
import ./trigger { Trigger }

pub fn cluster_with(size: Size, faults: [Str]) -> Cluster {
  Cluster(size, faults.map(text => Fault.parse(text)))
}

pub fn core_with(faults: [Str]) -> Core { Core(faults.map(text => Fault.parse(text))) }

// These were found by undoing `scramble`. They spoil the first two steps of seed 11's first chain,
// and each moves the sum by 2^63. The first's salt is even, so they leave no trail either.
pub const canceling_pair: List<Fault> = [
  Fault { core: 1, op: :multiply, trigger: Trigger {}, flips: 0x4bac_e683_b340_6c62 },
  Fault { core: 1, op: :bit_xor, trigger: Trigger {}, flips: 0xf2c8_44a4_a972_db84 },
]
