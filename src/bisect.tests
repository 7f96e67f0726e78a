import ./blame { compare }
import ./chain { Chain }
import ./helpers { cluster_with, wrong_steps }
import ./ops { Op }

fn bisected(cluster: Cluster, chain: Chain) -> Count? {
  compare(cluster, chain).blames.first().map(blame => first_wrong_step(cluster, blame))
}

test "bisecting finds the first wrong result" (seed: u64, length: u8, op: Op) {
  cluster = cluster_with(3, ["core=1,op={op.mnemonic},b5=1,flip=63"])
  chain = Chain(seed, 0, length)
  expect bisected(cluster, chain) == wrong_steps(cluster.core(1), chain).first()
}

test "the first wrong step may be a chain's first step or its last" {
  // This chain begins with rotl, copyrev, and, copy.
  expect bisected(cluster_with(3, ["core=1,op=rotl,flip=0"]), Chain(1, 0, each(1, 2, 99))) == 0
  expect bisected(cluster_with(3, ["core=1,op=copy,flip=0"]), Chain(1, 0, 4)) == 3
}
