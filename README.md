# corefinder

Finds a simulated core that quietly miscalculates. Every core runs the same chains of arithmetic and
copying, and folds each result into a signature. If a core is outvoted, corefinder bisects to its
first wrong step, shrinks that to a short test, and names the operation and the bits that trigger it.

    stet build -o tmp/corefinder

Plant a fault in core 5 of 8, which the finder can't see, and scan for it:

    $ tmp/corefinder scan --fault core=5,op=mul,a3=1,a40-47=1,b8-15=0,flip=12
    8 cores each ran 1,000 chains of 100,000 operations, from seed 1.
    Found 1 suspect. The cores that won the votes give signature e4ad9e4261eeb4c1.

    Suspect: core 5
      outvoted     on 1,000 chains
      witnesses    cores 0, 1, 2, 3
      first error  chain 0, step 868
      operation    mul
      trigger      a3=1,a40-47=1,b8-15=0
      wrong bits   12
      short test   mul:0xff0000000008:0x0
      its result   0x1000, against the witnesses' 0x0

Run that short test again, on every core:

    $ tmp/corefinder replay --fault core=5,op=mul,a3=1,a40-47=1,b8-15=0,flip=12 mul:0xff0000000008:0x0
    7 of 8 cores give 0x0.
    Core 5 gives 0x1000.

A scan learns nothing past a chain's first error, and only asks four witnesses about a short test.
**If several cores are faulty, or one has several faults, run `audit`.** It takes the same options,
but the cores vote on every step and all go on from the winning result. It counts each suspect's
errors, and lists up to eight of its faults:

    $ tmp/corefinder audit --chains 10 --steps 5000 \
        -f core=5,op=mul,a0-3=1,flip=12 -f core=5,op=copy,a60-63=1,flip=3,after=div
    8 cores each ran 10 chains of 5,000 operations, from seed 1.
    Found 1 suspect. The cores that won the votes give signature 10638c6631fb44e7.

    Suspect: core 5
      outvoted     on 439 steps

    Fault 1 of core 5
      struck       on 409 steps
      first error  chain 0, step 161
      operation    mul
      trigger      a0-3=1
      wrong bits   12
      short test   mul:0xf:0x0
      its result   0x1000, against 0x0 from 7 cores

    Fault 2 of core 5
      struck       on 30 steps
      first error  chain 0, step 1265
      operation    copy, right after div
      trigger      a60-63=1
      wrong bits   3
      short test   div:0x0:0x0 copy:0xf000000000000000:0x0
      its result   0xf000000000000008, against 0xf000000000000000 from 7 cores

`struck` counts the errors that a fault fits, so one error can count for two faults. If the listed
faults don't explain all of a core's errors, an `unexplained` line counts the rest. Faults that flip
different bits are listed apart once each has struck alone, however often they strike together.
NOTES.md has the exact rules.

Faults that flip the same bit can't always be told apart, and may be reported as one, with a trigger
that's too broad. So both commands flip every operand bit that isn't in the trigger, in the short
test's last operation, and let the same cores vote again. If the suspect then agrees with the winner
on any of the wrong bits, the report says so:

      trigger      no single bit matters
      caution      the trigger is too broad, so this may be several faults

Another `--seed` may tell them apart. **The caution has a limit:** it tries only that one operation.
If a fault strikes that too, or no answer wins, a trigger can be too broad with no caution.

**To catch a rare fault, add `--stop`** to a scan or an audit. The run then ends with the first chain
in which a core is outvoted, and `--chains` is only the most that it runs:

    $ tmp/corefinder scan --stop --chains 1000000000000 \
        -f core=5,op=mul,a0-3=1,a8-11=0,a16-19=1,b0-3=0,b8-11=1,b16-19=0,flip=12
    8 cores each ran 6 chains of 100,000 operations, from seed 1.
    Found 1 suspect. The cores that won the votes give signature c7e01132e775a94b.
    Stopped early, with 999,999,999,994 chains not run.
    ...

Apart from the third line, which is left out if no chains remain, that's the report and the exit code
that `--chains 6` gives. A vote with no winner doesn't stop a run.

In either command, the largest group of cores that agree wins a vote, if there's no tie. It needn't
be a majority, so cores that share a wrong answer can get healthy ones blamed. When at least half of
the cores are suspects, the opening lines end with a warning:

    Warning: 5 of 5 cores are suspects, so a wrong answer may have won a vote.

Some suspects may then be healthy, and the signature may be wrong. With so many faulty cores, a
scan's short test may not blame its suspect in `replay` either, since the other suspects didn't vote
on it. **The warning has a limit:** if more than half of the cores give the same wrong answer, the
healthy ones can be blamed without it, since no vote can tell that from a few faulty cores.

`tmp/corefinder scan --plant 2 --seed 7` makes up two faults and looks for them, and
`tmp/corefinder list --chain 3 --steps 10` prints a chain's operations with their right results.
Each command's `--help` has its options.

| Exit code | Meaning |
|-|-|
| 0 | The cores all agree |
| 1 | A core is blamed |
| 2 | The command line is wrong |
| 3 | Cores disagree, but no answer won, so nobody is blamed |
| 101 | Its output couldn't be written, whatever it found, or it has a bug |
| 102 | It ran out of memory, as it may with billions of cores |
| 141 | The reader of its pipe went away |

## Faults
| Term | Meaning |
|-|-|
| `core=5` | The faulty core, counting from 0 |
| `op=mul` | The operation that goes wrong |
| `flip=12` | The result's bit that's wrong, or a range such as `flip=0-7`. It can be repeated |
| `a3=1`, `b8-15=0` | Optional: only when these bits of the operands a and b have that value |
| `after=div` | Optional: only right after that operation |

A fault strikes every time that its data comes up. Those that come and go aren't simulated.

The operations work on 64-bit words. They are `add`, `sub`, `mul`, `mulh` (the product's high half),
`div` (by b's low half), `and`, `or`, `xor`, `rotl`, `copy` (a), `copylo` (a's low half into b) and
`copyrev` (a, with its bytes reversed).

The default scan is 100 million operations on each of 8 cores, and takes about a second on four
threads. Each bit in a trigger makes it about half as likely, so one of more than some 20 bits may
need more `--chains`. Memory has a ceiling that depends on the cores, their faults and the threads,
and not on the number of chains or their length.

The default audit takes one to three seconds with a few faults, even eight in one operation. It takes
six if every step has an error, and eleven with eight faults in every operation. It keeps no list of
errors, so it goes through the chains again when it finds a fault late, or one that was only others
striking together, up to 18 times in all. Every core votes on each short test, so diagnosing takes
time in proportion to the faults times the cores: about three seconds for each fault among a million
cores. That includes faults that it diagnoses and doesn't list.

With `--stop`, the threads take the chains in rounds. That wastes at most an eighth more chains, and
one for each thread, however high `--chains` is. A tie can make one of an audit's chains far shorter
than the next, so its threads also pause as they go, and drop any chains past the stop unfinished. A
round does wait for the slowest chain that it needs. So where ties cut long chains short, an audit
took up to twice as long as asking for the chains that it ran.

## What's proved
The claims compare the code with src/model.stet, a plain account of what a core with given faults
does on a chain, and src/voted.stet, which does the same for cores that vote on every step.

They cover what a run works out. Reading the command line and printing the report are only tested.
They don't rule out a panic or running out of memory, and they rely on Stet's parallel loops giving a
plain loop's results.

**The cores**
- Each core has just the faults that name it. It gives the same signature whether it runs alone, in
  vector code or from a checkpoint.

**A whole scan**
- The suspects are just the cores that lost a vote. Each has at least two witnesses: other cores that
  agree against it on the first chain that it lost.
- The first chain that each suspect lost, the number that it lost, the chains with no winner and the
  scan's signature are all exact, and the same for any number of threads.
- If more than half of three or more cores give the right signature for a chain, none of them is
  blamed for it, and all the rest are. If that's so on every chain, the scan's signature is the
  healthy one.
- While more than half of the cores have no fault, none of those is ever a suspect.
- Each suspect in the report is one of the scan's, and comes with its own diagnosis.
- A scan exits with 1 just when there's a suspect, and with 0 just when there's neither a suspect nor
  a chain with no winner.

**An audit**
- The suspects are just the cores that lost a step's vote. Their numbers of errors, the chains with
  no winner, the first such step and the signature are all exact. No errors can hide each other.
- While more than half of three or more cores give each step's right result, the suspects are just
  the cores that gave a wrong one, every wrong result is counted, and the signature is the healthy
  one.
- Each fault that's found fits the error that was diagnosed, so its trigger is true of that error.
  **That the listed faults are the planted ones is only tested**, and isn't always so: two that flip
  the same bit and first strike together can be listed as one, with too broad a trigger.
- For the faults that are listed, `struck`, `first error` and `unexplained` are exact.
- When every core runs a listed short test, as in `replay`, its suspect is outvoted, with the results
  and the number of votes that the audit gives.
- Each suspect in the report is one of the audit's, and comes with its own counts and faults. The
  exit code follows the same rule as a scan's.

**The warning**
- Both commands make the warning's line just when at least half of the cores are suspects. Without
  it, a core with no fault only loses a vote to a wrong answer that more than half of the cores gave.

**Stopping early**
- With `--stop`, a run's results cover the chains up to and including the first in which a core is
  outvoted, on any number of threads. If there's no such chain, or no `--stop`, they cover all of
  `--chains`. What's said above holds for those chains. How soon the run ends isn't proved.
- It finds a suspect just when the same run without `--stop` does.
- It has the same suspects, `outvoted` counts, chains with no winner and signature as a run that asks
  for just those chains. A scan also has the same witnesses, and diagnoses the same chains. That an
  audit lists the same faults is only tested.

**A scan's diagnosis**
- It never loops forever. On its short test, the suspect gives one answer, and at least two witnesses
  give another. Only the witnesses are asked, so **a fault that several of them share can mislead
  it**. `audit` asks every core.
- Every suspect gets a test. Its first error is the first step whose result differs from the first
  witness's, and the test has just that step's wrong bits. These hold unless two of those cores reach
  the same running signature by different results, as crafted faults can make them do.
- The test keeps the operand bits and the previous op that the first error needed. Nothing else can
  go: dropping any other earlier operation, or clearing any other bit, loses those wrong bits.
- The triggering bits are just those whose flip alone, in the first error or in the test, puts a
  wrong bit right, apart from any that aren't true of the first error.
- If the suspect has one fault and its witnesses have none, the operation, triggering bits and wrong
  bits are exactly that fault's, and there's no caution. Finding its `after` is only tested. If there
  are more faults, it's only tested that the operation that's named is the first error's, and that a
  trigger that's too broad gets its caution.

An audit shrinks its tests and finds their triggers with the same proved code. That it reports them
unchanged is only tested.

**Signatures**
- A core that gets every result right has the healthy signature.
- Its first wrong result always changes its running signature. That lasts to the chain's end if no
  later result differs. But later results usually do differ, since they read the wrong one, and
  it isn't proved that their changes never cancel it out. **Two faults can be crafted to hide each
  other**, and the scan then misses them. `audit` doesn't.

**Lost output**
- Every command's output is flushed before it exits. If that fails, other than by a closed pipe, the
  exit code is 101, whatever is said above. If it succeeds, the exit code is the command's own.

**Memory**
- A scan's step allocates nothing, and its results have at most one entry for each core, with at most
  four witnesses. The ceiling on a whole run's memory is only tested.

## What's only tested
- What the model shares with the code: each op's right answer, how a fault's `after` and `flip` act,
  when a fault fits an error, and how a seed becomes steps. Fixed examples hold a seed's operations
  and signatures in place.
- Reading the command line and its faults, making up faults for `--plant`, and the report's words.
- `list` and `replay`, though they use the proved core, and `replay` the proved vote.
- That real threads and vectors give the same report, with blames, ties, both or neither, and with
  or without `--stop`.
- The numbers of chains that a report gives as run and not run, and that `--stop`'s rounds are few
  and small, and that an audit doesn't wait for a chain past the stop. Its speed was measured by hand.
- That an audit lists the faults that NOTES.md's rules give, without those that were only others
  striking together. It's compared with a plain model.
- That it lists just the planted faults, if they flip different bits and each strikes alone, or the
  first eight to do so if there are more.
- That one wrong bit at any step changes the chain's signature, even when later steps read it.
- That ordinary errors don't hide each other, on ten million short chains for each op.
- That a diagnosis describes the faults that made the first error, when the suspect has several, or
  its witnesses have their own that flip other bits.
- That a vote among many cores is quick, however they disagree.
- That a long scan, audit or diagnosis fits in the same memory as a short one.

The built program's memory was measured by hand, on four threads. It's under 2 MB for 8 cores, with
50 million chains or 30 million steps, 7 MB for 2,000 faulty cores, and 70 MB for a million cores.
An audit of 8 cores is under 2 MB too, with 250 million errors, and one of a million cores takes
90 MB. It keeps up to 32 sets of counts for each suspect, so 2,000 faulty cores took up to 26 MB.
