import ./cluster { Cluster }
import ./core { Core }
import ./fault { Fault }

pub fn cluster_with(size: Size, faults: [Str]) -> Cluster {
  Cluster(size, faults.map(text => Fault.parse(text)))
}

pub fn core_with(faults: [Str]) -> Core { Core(faults.map(text => Fault.parse(text))) }
