# Reviews

## 2027-01-09, at b1618da
One bug, in the time that `--stop` takes. No report differed from what the rules give.

### What was tried
- 21,850 random scans and audits against a separate model, which also shrinks the tests. They had 2
  to 17 cores, up to 300 chains, 1 to 4 threads, and shared, overlapping and `after` faults, with and
  without `--stop`. Every report matched byte for byte, and so did every exit code.
- Times with and without `--stop`, from ten million one-step chains to one of 50 million steps, and
  with up to a million cores. They were within a fifth of each other, except in audits with ties.
- Some 40 odd command lines, the largest numbers, a full disk, a closed output and a closed pipe.
- The gaps that README.md and NOTES.md name, which are below.

### Bug: `audit --stop` can take minutes over an answer that it has at once
It takes very long chains, several threads, and a tie early in the chain that stops the run. With the
default `--steps` it doesn't show. These times are on four threads:

    audit --cores 3 --plant 2 --seed 4862 --steps 10000000000 --chains 1   # 0.01 s
    audit --cores 3 --plant 2 --seed 4862 --steps 10000000000 --stop       # 15 s

With `--steps 100000000`, they take 0.01 s and 2 s. If ties are rarer, it's worse:

    rare=core=2,op=mul,a2-4=1,a9-11=1,a14=1,a16-19=1,a21=1,a24=1,a27=1,a29-30=1,a32-34=1,a36-39=1
    rare=$rare,a0-1=0,a5-8=0,a12-13=0,a15=0,a20=0,a22-23=0,a25-26=0,a28=0,a31=0,a35=0,flip=1
    audit --cores 3 --steps 10000000000 -f core=0,op=mul,flip=0 -f $rare --chains 1   # under 0.01 s
    audit --cores 3 --steps 10000000000 -f core=0,op=mul,flip=0 -f $rare --stop       # 210 s

- **The right answer:** each `--stop` run reports one chain, so it should take about as long as
  `--chains 1`. The ticket says "A run that stops early should take about as long as one that asked
  for just the chains that ran", and makes no exception.
- **What it did:** it gave the right report, but took 200 to over 20,000 times as long. With
  `--threads 1` there's no delay. NOTES.md admits to a wait and the last closing note raised it, but
  the only figure given was "up to twice as long".

### For the owner to decide
These follow the written rules, but could hurt a user.
1. **An audit can list two faults as one that isn't there.** `audit --seed 9 -f
   core=5,op=add,a0=0,flip=3 -f core=5,op=add,b0=0,flip=3` lists one fault, with the trigger `no
   single bit matters` and nothing unexplained. That reads as "every add is wrong", but `replay` of
   `add:1:1` is right on every core. It happens when two faults flip the same bit and first strike
   together, as on 24 of seeds 1 to 100. The rest list two faults. Should later errors refine a
   trigger?
2. **`--stop` with a huge limit can run on in silence, though the cores disagree from the start.**
   `scan --stop --cores 2 --chains 1000000000000 -f core=1,op=add,flip=0` can never find a suspect,
   and prints nothing until its last chain. The ticket says that ties don't stop a run. Should it
   warn, or refuse `--stop` with two cores?
3. **A lost report can exit with 1.** `scan -f core=1,op=add,flip=0 > /dev/full` says on standard
   error that it couldn't write, and exits with 1. README.md's table gives both 1 and 101 for that
   run, and a run with no suspect does give 101. Which should a script get?
4. **An audit of many faulty cores is slow.** With `--cores 8000 --plant 8000 --chains 4 --steps
   20000`, an audit takes 29 s and a scan 1.3 s. With 2,000 of each, the audit takes 1.9 s. README.md
   gives this cost as the faults times the cores.

The owner settled these three in the audit's ticket. Each still gives a wrong answer with no warning:
- **Three cores of eight get healthy ones blamed.** Give cores 0 to 2 `op=add,flip=0`, and cores 3
  to 5 `op=add` with `flip=1`, `flip=2` and `flip=3`. `scan --stop --steps 100` names cores 3 to 7,
  and prints a wrong signature.
- **A scan's witnesses can mislead it.** Give cores 0 to 2 `op=mul,a3=0,flip=12`, and core 50
  `op=mul,a3=1,flip=12`. `scan --cores 100 --chains 1 --steps 18` gives core 50 no trigger, and a
  short test that it gets right.
- **Crafted errors cancel out in a scan.** With `canceling_pair` from src/helpers.tests,
  `scan --seed 11 --chains 1 --steps 2` says that all agree. `audit` names the core.
