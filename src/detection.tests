import ./cluster { Cluster }
import ./core { Core, Run }
import ./helpers { canceling_pair, cluster_with, fault_on, wrong_steps }

test "one wrong bit at any step changes the signature, though later steps read it" (seed: u64) {
  chain = Chain(seed, 0, 40)
  healthy = Run(Core.healthy(), chain).resumed_to(chain.length).signature
  var run = Run(Core.healthy(), chain)
  for _ in 0..chain.length {
    (operation, _) = run.step()
    cluster = Cluster(64, List.filled_by(64, bit => fault_on(operation, bit, u64(1) << bit)))
    expect not cluster.signatures(chain).has(healthy)
  }
}

// This was found by undoing `scramble`, to work out a wrong copy at step 289 whose change to the
// sum is just the opposite of the change that it causes in later results.
const canceling_fault =
  "core=1,op=copy,a0-30=1,a32=1,a34=1,a37-50=1,a52-58=1,a60-62=1,a31=0,a33=0,a35-36=0,"
    + "a51=0,a59=0,a63=0,flip=2,flip=5-8,flip=10-11,flip=15,flip=17,flip=19-20,flip=22-23,"
    + "flip=29,flip=32,flip=36,flip=38-39,flip=41,flip=43,flip=45-47,flip=49,flip=55-58,"
    + "flip=60"

test "a wrong result isn't canceled out by the later ones that read it" {
  cluster = cluster_with(2, [canceling_fault])
  expect wrong_steps(cluster.core(1), Chain(1, 0, 500)) == [289]

  just_after = cluster.signatures(Chain(1, 0, 290))
  expect just_after[0] != just_after[1]

  at_the_end = cluster.signatures(Chain(1, 0, 500))
  expect at_the_end[0].sum == at_the_end[1].sum
  expect at_the_end[0] != at_the_end[1]
}

// It's kept as the evidence for the limit in rule 5 of NOTES.md.
test "a known gap: two wrong results can be crafted to cancel out" {
  (cluster, chain) = (Cluster(2, canceling_pair), Chain(11, 0, 2))
  expect wrong_steps(cluster.core(1), chain) == [0, 1]

  signatures = cluster.signatures(chain)
  expect signatures[0] == signatures[1]
}
