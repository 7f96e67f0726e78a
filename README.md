# corefinder

corefinder finds a processor core that quietly miscalculates. It simulates a cluster of cores, and you
plant faults in some of them, which the finder can't see. Every core runs the same *chains* of
arithmetic and copying, and folds each result into a *signature*. The cores then vote with their
signatures, and one that's outvoted is a *suspect*. corefinder finds its first wrong step, shrinks
that to a short test, and names the operation and the operand bits that trigger it.

## Finding a faulty core
Build the program:

    stet build -o tmp/corefinder

Then plant a fault in core 5 of 8, and scan for it:

    $ tmp/corefinder scan --fault core=5,op=mul,a3=1,a40-47=1,b8-15=0,flip=12
    8 cores each ran 1,000 chains of 100,000 operations, from seed 1.
    Found 1 suspect. The cores that won the votes give signature e4ad9e4261eeb4c1.

    Suspect: core 5
      outvoted     on 1,000 chains
      witnesses    cores 0, 1, 2, 3
      first error  chain 0, step 868
      operation    mul
      trigger      a3=1,a40-47=1,b8-15=0
      wrong bits   12
      short test   mul:0xff0000000008:0x0
      its result   0x1000, against the witnesses' 0x0

The *witnesses* are cores that agreed against the suspect. `replay` runs that short test again, on
every core:

    $ tmp/corefinder replay --fault core=5,op=mul,a3=1,a40-47=1,b8-15=0,flip=12 mul:0xff0000000008:0x0
    7 of 8 cores give 0x0.
    Core 5 gives 0x1000.

`tmp/corefinder scan --plant 2 --seed 7` makes up two faults and looks for them, and
`tmp/corefinder list --chain 3 --steps 10` prints a chain's operations with their right results.
Each command's `--help` lists its options.

### When there are several faults
**If several cores are faulty, or one has several faults, run `audit`.** It takes the same options,
but the cores vote on every step and all go on from the winning result. It counts each suspect's
errors, and lists its faults:

    $ tmp/corefinder audit --chains 10 --steps 5000 \
        -f core=5,op=mul,a0-3=1,flip=12 -f core=5,op=copy,a60-63=1,flip=3,after=div
    8 cores each ran 10 chains of 5,000 operations, from seed 1.
    Found 1 suspect. The cores that won the votes give signature 10638c6631fb44e7.

    Suspect: core 5
      outvoted     on 439 steps

    Fault 1 of core 5
      struck       on 409 steps
      first error  chain 0, step 161
      operation    mul
      trigger      a0-3=1
      wrong bits   12
      short test   mul:0xf:0x0
      its result   0x1000, against 0x0 from 7 cores

    Fault 2 of core 5
      struck       on 30 steps
      first error  chain 0, step 1265
      operation    copy, right after div
      trigger      a60-63=1
      wrong bits   3
      short test   div:0x0:0x0 copy:0xf000000000000000:0x0
      its result   0xf000000000000008, against 0xf000000000000000 from 7 cores

`struck` counts the errors that a fault fits, so one error can count for two faults. If the listed
faults don't explain all of a core's errors, an `unexplained` line counts the rest. Faults that flip
different bits are listed apart once each has struck alone, however often they strike together.
NOTES.md has the exact rules.

### When a fault is rare
**To catch a rare fault, add `--stop`** to a scan or an audit. The run then ends with the first chain
in which a core is outvoted, and `--chains` is only the most that it runs:

    $ tmp/corefinder scan --stop --chains 1000000000000 \
        -f core=5,op=mul,a0-3=1,a8-11=0,a16-19=1,b0-3=0,b8-11=1,b16-19=0,flip=12
    8 cores each ran 6 chains of 100,000 operations, from seed 1.
    Found 1 suspect. The cores that won the votes give signature c7e01132e775a94b.
    Stopped early, with 999,999,999,994 chains not run.

    Suspect: core 5
      outvoted     on 1 chain
      witnesses    cores 0, 1, 2, 3
      first error  chain 5, step 82353
      operation    mul
      trigger      a0-3=1,a16-19=1,a8-11=0,b8-11=1,b0-3=0,b16-19=0
      wrong bits   12
      short test   mul:0xf000f:0xf00
      its result   0xe100f100, against the witnesses' 0xe100e100

Apart from the third line, which is left out if no chains remain, that's the report and the exit code
that `--chains 6` gives.

## Writing a fault
A fault is a list of these terms, with commas between them.

| Term | Meaning |
|-|-|
| `core=5` | The faulty core, counting from 0 |
| `op=mul` | The operation that goes wrong |
| `flip=12` | The result's bit that's wrong, or a range such as `flip=0-7`. It can be repeated |
| `a3=1`, `b8-15=0` | Optional: only when these bits of the operands a and b have that value |
| `after=div` | Optional: only right after that operation |

The operations work on 64-bit words. They are `add`, `sub`, `mul`, `mulh` (the product's high half),
`div` (by b's low half), `and`, `or`, `xor`, `rotl`, `copy` (a), `copylo` (a's low half into b) and
`copyrev` (a, with its bytes reversed).

## Reading a report
The largest group of cores that agree wins a vote, if it has at least two cores and there's no tie.
When at least half of the cores are suspects, the opening lines end with a warning, such as "Warning:
5 of 5 cores are suspects, so a wrong answer may have won a vote."

Both commands also check each trigger. They flip every operand bit that isn't in it, in the short
test's last operation, and let the same cores vote again. If the suspect then agrees with the winner
on any of the wrong bits, the report has a caution:

    $ tmp/corefinder scan --seed 9 --chains 1 \
        -f core=5,op=add,a0=0,flip=3 -f core=5,op=add,b0=0,flip=3
    8 cores each ran 1 chain of 100,000 operations, from seed 9.
    Found 1 suspect. The cores that won the votes give signature 8e08505d503e934b.

    Suspect: core 5
      outvoted     on 1 chain
      witnesses    cores 0, 1, 2, 3
      first error  chain 0, step 15
      operation    add
      trigger      no single bit matters
      caution      the trigger is too broad, so this may be several faults
      wrong bits   3
      short test   add:0x0:0x0
      its result   0x8, against the witnesses' 0x0

The exit code says how the run ended.

| Exit code | Meaning |
|-|-|
| 0 | The cores all agree |
| 1 | A core is blamed |
| 2 | The command line is wrong |
| 3 | Cores disagree, but no answer won, so nobody is blamed |
| 101 | Its output couldn't be written, whatever it found, or it has a bug |
| 102 | It ran out of memory |
| 141 | The reader of its pipe went away |

## Limits
**The simulation**
- A fault strikes every time that its data comes up. Those that come and go aren't simulated.
- There can be from 2 to 2^32 cores. Two can show a disagreement but never blame anyone, and billions
  may not fit in memory.
- Each bit in a trigger makes a fault about half as likely to strike, so one with more than some 20
  bits may need more `--chains`.

**Votes**
- The winning group needn't be a majority, so cores that share a wrong answer, even 3 of 8, can get
  healthy ones blamed. When a report has the warning, some suspects may be healthy, and the signature
  may be wrong.
- If more than half of the cores give the same wrong answer, the healthy ones can be blamed without
  the warning, since no vote can tell that from a few faulty cores.
- A vote with no winner doesn't end a run with `--stop`. One that only meets ties, as with two cores,
  goes through all of `--chains` before it reports them.

**A scan**
- A scan learns nothing past a chain's first error. It only diagnoses a suspect's first error, even if
  that core has several faults.
- It asks at most four witnesses about a short test, so a fault that several of them share can mislead
  it. The other suspects don't vote on the test either, so when half of the cores or more are faulty,
  it may not blame its suspect in `replay`. An audit asks every core.
- Two faults can be crafted to hide each other in a signature. A scan then misses them, or takes a
  later step for the first error. If that step doesn't go wrong outside its chain, the core is still
  named, with no short test. An audit doesn't miss them.

**Several faults in one core**
- An audit lists at most eight faults for each core. Faults that have only ever struck together can be
  listed as one.
- Faults that flip the same bit can't always be told apart. If they first strike together, either
  command may report them as one, with a trigger that's too broad. Another `--seed` may tell them
  apart.
- The check for the caution tries only one operation. If a fault strikes that too, or no answer
  wins, a trigger can be too broad with no caution.
- With faults that share a bit, errors can stay `unexplained` though fewer than eight faults are
  listed. That happens when they're only explained by a fault that the audit left out, because it
  looked like others striking together.

## Speed and memory
These figures were measured by hand, on four threads.

The default scan is 100 million operations on each of 8 cores, and takes about a second.

The default audit takes one to three seconds with a few faults, even eight in one operation. It takes
six if every step has an error, and eleven with eight faults in every operation. It keeps no list of
errors, so it goes through the chains again when it finds a fault late, or one that was only others
striking together, up to 18 times in all. Every core votes on each short test, so diagnosing takes
time in proportion to the faults times the cores: about three seconds for each fault among a million
cores. That includes faults that it diagnoses and doesn't list. An audit of many cores is also
slower if core 0 is the faulty one: with 1,000 cores, it took three times as long.

With `--stop`, the threads take the chains in rounds. That wastes at most an eighth more chains, and
one for each thread, however high `--chains` is. A tie can make one of an audit's chains far shorter
than the next, so its threads also pause as they go, and drop any chains past the stop unfinished. A
round does wait for the slowest chain that it needs. So where ties cut long chains short, an audit
took up to twice as long as asking for the chains that it ran.

Memory has a ceiling that depends on the cores, their faults and the threads, and not on the number
of chains or their length. A scan of 8 cores takes under 2 MB, even with 50 million chains or 30
million steps. It takes 7 MB for 2,000 faulty cores, and 70 MB for a million cores. An audit of 8
cores takes under 2 MB too, even with 250 million errors, and one of a million cores takes 90 MB. It
keeps up to 32 sets of counts for each suspect, so 2,000 faulty cores took up to 26 MB.

## What's proved
`stet prove` checks the claims behind this section, for every input. They compare the code with
src/model.stet, a plain account of what a core with given faults does on a chain, and src/voted.stet,
which does the same for cores that vote on every step.

They cover what a run works out. Reading the command line and printing the report are only tested.
They don't rule out a panic or running out of memory, and they rely on Stet's parallel loops giving a
plain loop's results.

**The cores**
- Each core has just the faults that name it. It gives the same signature whether it runs alone, in
  vector code or from a checkpoint.

**A whole scan**
- The suspects are just the cores that lost a vote. Each has at least two witnesses: other cores that
  agree against it on the first chain that it lost.
- The first chain that each suspect lost, the number that it lost, the chains with no winner and the
  scan's signature are all exact, and the same for any number of threads.
- If more than half of three or more cores give the right signature for a chain, none of them is
  blamed for it, and all the rest are. If that's so on every chain, the scan's signature is the
  healthy one.
- While more than half of the cores have no fault, none of those is ever a suspect.
- Each suspect in the report is one of the scan's, and comes with its own diagnosis.
- A scan exits with 1 just when there's a suspect, and with 0 just when there's neither a suspect nor
  a chain with no winner.

**An audit**
- The suspects are just the cores that lost a step's vote. Their numbers of errors, the chains with
  no winner, the first such step and the signature are all exact. No errors can hide each other.
- While more than half of three or more cores give each step's right result, the suspects are just
  the cores that gave a wrong one, every wrong result is counted, and the signature is the healthy
  one.
- Each fault that's found fits the error that was diagnosed, so its trigger is true of that error.
  **That the listed faults are the planted ones is only tested**, and isn't always so (see Limits).
- For the faults that are listed, `struck`, `first error` and `unexplained` are exact.
- When every core runs a listed short test, as in `replay`, its suspect is outvoted, with the results
  and the number of votes that the audit gives.
- Each suspect in the report is one of the audit's, and comes with its own counts and faults. The
  exit code follows the same rule as a scan's.

**The warning**
- Both commands make the warning's line just when at least half of the cores are suspects. Without
  it, a core with no fault only loses a vote to a wrong answer that more than half of the cores gave.

**Stopping early**
- With `--stop`, a run's results cover the chains up to and including the first in which a core is
  outvoted, on any number of threads. If there's no such chain, or no `--stop`, they cover all of
  `--chains`. What's said above holds for those chains. How soon the run ends isn't proved.
- It finds a suspect just when the same run without `--stop` does.
- It has the same suspects, `outvoted` counts, chains with no winner and signature as a run that asks
  for just those chains. A scan also has the same witnesses, and diagnoses the same chains. That an
  audit lists the same faults is only tested.

**A scan's diagnosis**
- It never loops forever. On its short test, the suspect gives one answer, and at least two witnesses
  give another.
- Every suspect gets a test. Its first error is the first step whose result differs from the first
  witness's, and the test has just that step's wrong bits. These hold unless two of those cores reach
  the same running signature by different results, as crafted faults can make them do.
- The test keeps the operand bits and the previous op that the first error needed. Nothing else can
  go: dropping any other earlier operation, or clearing any other bit, loses those wrong bits.
- The triggering bits are just those whose flip alone, in the first error or in the test, puts a
  wrong bit right, apart from any that aren't true of the first error.
- If the suspect has one fault and its witnesses have none, the operation, triggering bits and wrong
  bits are exactly that fault's, and there's no caution. Finding its `after` is only tested. If there
  are more faults, it's only tested that the operation that's named is the first error's, and that a
  trigger that's too broad gets its caution.

An audit shrinks its tests and finds their triggers with the same proved code. That it reports them
unchanged is only tested.

**Signatures**
- A core that gets every result right has the healthy signature.
- Its first wrong result always changes its running signature. That lasts to the chain's end if no
  later result differs. But later results usually do differ, since they read the wrong one, and
  **it isn't proved that their changes never cancel it out**, since crafted ones can (see Limits).

**Lost output**
- Every command's output is flushed before it exits. If that fails, other than by a closed pipe, the
  exit code is 101, whatever is said above. If it succeeds, the exit code is the command's own.

**Memory**
- A scan's step allocates nothing, and its results have at most one entry for each core, with at most
  four witnesses. The ceiling on a whole run's memory is only tested.

## What's only tested
Tests check the following, but no proof does. The tests of the whole program are in src/commands/, and
the scripts in test/ run the built program.
- The model shares some definitions with the code, so tests check those: each op's right answer, how a
  fault's `after` and `flip` act, when a fault fits an error, and how a seed becomes steps. Fixed
  examples hold a seed's operations and signatures in place.
- Examples check how the command line and its faults are read, the faults that `--plant` makes up, and
  the report's words, including the numbers of chains that it gives as run and not run.
- `list` and `replay` are only tested, though they use the proved core, and `replay` the proved vote.
- Real threads and vectors give the same report, with blames, ties, both or neither, and with or
  without `--stop`.
- The rounds of `--stop` are few and small, and an audit doesn't wait for a chain past the stop.
- An audit lists the faults that NOTES.md's rules give, without those that were only others striking
  together. It's compared with the plain model in src/plain_audit.tests.
- It lists just the planted faults, if they flip different bits and each strikes alone, or the first
  eight to do so if there are more.
- One wrong bit at any step changes the chain's signature, even when later steps read it.
- Ordinary errors don't hide each other, on ten million short chains for each op.
- A diagnosis describes the faults that made the first error, when the suspect has several, or its
  witnesses have their own that flip other bits.
- A vote among many cores is quick, however they disagree.
- A long scan, audit or diagnosis fits in the same memory as a short one.
