import ./cluster { Cluster }
import ./fault { Fault }

pub fn cluster_with(size: Size, faults: [Str]) -> Cluster {
  Cluster(size, faults.map(text => Fault.parse(text)))
}
