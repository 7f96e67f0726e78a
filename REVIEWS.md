# Reviews

## 2027-01-09, at b1618da
One bug, in the time that `--stop` takes. No report differed from what the rules give.

### What was tried
- 21,850 random scans and audits against a separate model, which also shrinks the tests. They had 2
  to 17 cores, up to 300 chains, 1 to 4 threads, and shared, overlapping and `after` faults, with and
  without `--stop`. Every report matched byte for byte, and so did every exit code.
- Times with and without `--stop`, from ten million one-step chains to one of 50 million steps, and
  with up to a million cores. They were within a fifth of each other, except in audits with ties.
- Some 40 odd command lines, the largest numbers, a full disk, a closed output and a closed pipe.
- The gaps that README.md and NOTES.md name, which are below.

### Bug: `audit --stop` can take minutes over an answer that it has at once
It takes very long chains, several threads, and a tie early in the chain that stops the run. With the
default `--steps` it doesn't show. These times are on four threads:

    audit --cores 3 --plant 2 --seed 4862 --steps 10000000000 --chains 1   # 0.01 s
    audit --cores 3 --plant 2 --seed 4862 --steps 10000000000 --stop       # 15 s

With `--steps 100000000`, they take 0.01 s and 2 s. If ties are rarer, it's worse:

    rare=core=2,op=mul,a2-4=1,a9-11=1,a14=1,a16-19=1,a21=1,a24=1,a27=1,a29-30=1,a32-34=1,a36-39=1
    rare=$rare,a0-1=0,a5-8=0,a12-13=0,a15=0,a20=0,a22-23=0,a25-26=0,a28=0,a31=0,a35=0,flip=1
    audit --cores 3 --steps 10000000000 -f core=0,op=mul,flip=0 -f $rare --chains 1   # under 0.01 s
    audit --cores 3 --steps 10000000000 -f core=0,op=mul,flip=0 -f $rare --stop       # 210 s

- **The right answer:** each `--stop` run reports one chain, so it should take about as long as
  `--chains 1`. The ticket says "A run that stops early should take about as long as one that asked
  for just the chains that ran", and makes no exception.
- **What it did:** it gave the right report, but took 200 to over 20,000 times as long. With
  `--threads 1` there's no delay. NOTES.md admits to a wait and the last closing note raised it, but
  the only figure given was "up to twice as long".

### For the owner to decide
These follow the written rules, but could hurt a user.
1. **An audit can list two faults as one that isn't there.** `audit --seed 9 -f
   core=5,op=add,a0=0,flip=3 -f core=5,op=add,b0=0,flip=3` lists one fault, with the trigger `no
   single bit matters` and nothing unexplained. That reads as "every add is wrong", but `replay` of
   `add:1:1` is right on every core. It happens when two faults flip the same bit and first strike
   together, as on 24 of seeds 1 to 100. The rest list two faults. Should later errors refine a
   trigger?
2. **`--stop` with a huge limit can run on in silence, though the cores disagree from the start.**
   `scan --stop --cores 2 --chains 1000000000000 -f core=1,op=add,flip=0` can never find a suspect,
   and prints nothing until its last chain. The ticket says that ties don't stop a run. Should it
   warn, or refuse `--stop` with two cores?
3. **A lost report can exit with 1.** `scan -f core=1,op=add,flip=0 > /dev/full` says on standard
   error that it couldn't write, and exits with 1. README.md's table gives both 1 and 101 for that
   run, and a run with no suspect does give 101. Which should a script get?
4. **An audit of many faulty cores is slow.** With `--cores 8000 --plant 8000 --chains 4 --steps
   20000`, an audit takes 29 s and a scan 1.3 s. With 2,000 of each, the audit takes 1.9 s. README.md
   gives this cost as the faults times the cores.

The owner settled these three in the audit's ticket. Each still gives a wrong answer with no warning:
- **Three cores of eight get healthy ones blamed.** Give cores 0 to 2 `op=add,flip=0`, and cores 3
  to 5 `op=add` with `flip=1`, `flip=2` and `flip=3`. `scan --stop --steps 100` names cores 3 to 7,
  and prints a wrong signature.
- **A scan's witnesses can mislead it.** Give cores 0 to 2 `op=mul,a3=0,flip=12`, and core 50
  `op=mul,a3=1,flip=12`. `scan --cores 100 --chains 1 --steps 18` gives core 50 no trigger, and a
  short test that it gets right.
- **Crafted errors cancel out in a scan.** With `canceling_pair` from src/helpers.tests,
  `scan --seed 11 --chains 1 --steps 2` says that all agree. `audit` names the core.

## 2027-01-09, at ea960b1
No new bug. The code hasn't changed since the review above, so its bug and its questions still stand.
That review compared reports with the rules. This one compared them with the planted faults, with
the other commands, and with the program as it was before `--stop`.

### What was tried
- 1,500 random scans and audits against a build of 972c3a2, with up to 1,025 cores, 1,500 chains, 30
  faults and 256 threads (by `STET_CORES`). The reports and exit codes were the same, and with
  `--stop` they were the old build's for the chains that ran. Eight timed commands were no slower.
- 385 faults from `--plant`, on the default workload. Each was found with just its operation, `after`,
  trigger and wrong bit. Giving the `Planted` lines back as `--fault` gave the same report.
- `replay` of some 14,000 printed short tests. Every one from an audit blamed its suspect. Some from
  scans didn't, which is 2 below.
- `list`'s signatures against `scan`'s and `audit`'s on 100 seeds, and a scan and an audit without
  AVX-512 (under valgrind). They all matched.
- Some 65 more odd faults, operands and options, with text that isn't ASCII or UTF-8 among them.
- 20,000 faults in one core, a million faulty cores, a 128-bit trigger and a `replay` of 100,000
  operations. The longest took 13 s.
- SIGINT, SIGTERM and SIGHUP, which end a run at once, and a reader of `list` that stalls, which
  costs no memory.

### For the owner to decide
These follow the written rules, but could hurt a user.
1. **An audit can blame healthy cores where a scan is right.** README.md sends users to `audit` when
   several cores are faulty. But faults that flip the same bit only have to strike one step together
   to win its vote, even if their triggers differ:

       f="-f core=0,op=mul,a1=0,a6=0,flip=3 -f core=2,op=mul,b3=1,flip=3 -f core=4,op=mul,b7=0,flip=3"
       scan --cores 5 $f    # cores 0, 2 and 4, each with its own fault, and the healthy signature
       audit --cores 5 $f   # all five cores, and a wrong signature

   Should an audit warn when most of the cores are suspects, so that no winner can be trusted?
2. **A scan's short test may not blame its suspect in `replay`, even with healthy witnesses.** The
   other suspects don't vote while it's shrunk. In the scan above, core 2's test is `mul:0x0:0x8`, and
   `replay` of it blames just the healthy cores, 1 and 3. With two faulty cores of four, on the same
   operation and with short triggers, 243 of 1,566 tests gave a tie. In these runs, it only happened
   when at least half of the cores were faulty. README.md only warns of a fault that the witnesses
   share. Should a scan say when its test won't repeat in `replay`?
3. **Four faults can use up an audit's eight places.** Give core 5 four faults in `mul`: `a0=1,flip=0`,
   `a1=1,flip=8`, `a2=1,flip=16` and `a3=1,flip=24`. The default audit lists six faults, of which four
   are pairs that struck together. It never lists the real faults in bits 0 and 24, though it does
   print `unexplained`. With `--chains 2 --steps 5000`, 79 of seeds 1 to 100 list such combinations,
   and none does with three of the faults. Should a fault that's left out give its place back?
4. **An audit is slower when the faulty core is core 0.** `audit --cores 1000 -f core=0,op=add,flip=0`
   takes 11 to 17 s, and 3 to 5 s with `core=5`. With 8 cores it hardly shows.
