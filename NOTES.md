# Notes

## Open questions
None.

## Rules that must always hold
1. A core is blamed only when at least two others agree against it on identical work.
2. While most cores give the right answer, none that gave it is blamed, and all the others are.
3. Every shortened test was actually seen to fail.
4. A seed always produces the same operations and healthy signature, on any number of threads.
5. In a scan, a core's first wrong result always changes its running signature, and the change lasts
   to the chain's end if no later result differs. A scan may miss errors that are crafted to cancel
   out. An audit doesn't miss them.
6. A run keeps only a few signatures, so a longer one takes no more memory.
7. While most of three or more cores give each step's right result, an audit blames just the cores
   that gave a wrong one, counts every wrong result, and prints the healthy signature.
8. Given any short test that an audit prints, `replay` with the same cores and faults blames that
   suspect.
9. An audit's report is the same on any number of threads, and its memory has a ceiling, however
   long it is and however many errors it meets.
10. A trigger is true of the error that was diagnosed.
11. A run with `--stop` finds a suspect just when the same run without it does.
12. Apart from its `Stopped early` line, a run with `--stop` gives the report and the exit code of a
    run without it that asks for the number of chains that it ran.
13. A healthy core is blamed without the warning only if more than half of the cores gave the same
    wrong answer.
14. If a core has up to eight faults that flip different bits, each strikes alone at least once, and
    the other cores, two or more, are healthy, an audit lists just those faults, with nothing
    unexplained.

## Other rules
- Chains, steps, cores and bits are numbered from 0. There are from 2 to 2^32 cores, and two can
  show a disagreement but never blame anyone.
- A vote is won by the largest group that agrees, if it has at least two cores and there's no tie.
  It needn't be a majority. So healthy cores are blamed if the largest group shares a wrong answer,
  even 3 of 8, and the signature that's printed is then wrong too.
- A fault strikes every time that its data comes up. Those that come and go on the same data aren't
  simulated.
- Each chain starts on reset cores. In a scan, it has one vote.
- A signature has two words. Cores are compared on both, and only the first is printed.
- A run's signature is the sum of each chain's winning signature, so it's the healthy one whenever
  the winners were right. It isn't printed if any chain had no winner.
- A run that has both a blame and a chain with no winner exits with 1, and reports both.
- In a scan, a suspect's witnesses are the first four cores, or fewer, that won the first vote that
  it lost. Several that share a fault can mislead its diagnosis.
- A scan only diagnoses a suspect's first error, even if it has several faults. If two struck that
  result together, the report has the wrong bits and triggering bits of both.
- A short test starts on reset cores, and only its last result counts. While shrinking, it fails if
  the suspect loses a vote among itself and its witnesses, with the first error's wrong bits. It
  keeps the triggering bits and previous op that the first error needed. `replay` asks every core.
- A triggering bit is one whose flip alone, in the first error or in the short test, puts any of the
  wrong bits right. It's left out of the trigger if the short test's value for it isn't the error's.
- If a scan's error doesn't repeat outside its chain, the core is still named, with no short test.
- Faults that strike the same result flip each of their bits once. A fault can depend on b even in
  an operation that ignores b.
- Arithmetic wraps, and dividing by zero gives all ones.
- An audit votes on each step's result, and all cores go on from the winner, which is what the
  signature folds. Each result that loses is an error, whose wrong bits are those that differ from
  the winner's. A step with no winner has no errors and ends its chain, but earlier errors stand.
- A fault *fits* an error that has its operation, its previous operation if it names one, its trigger
  and all its wrong bits. Faults *explain* an error if those that fit it have all its wrong bits
  between them.
- An audit takes a suspect's errors in order of chain and step. One that its faults so far don't
  explain is diagnosed, with every other core as a witness, and adds a fault, until it has eight.
- An audit leaves out each fault whose diagnosed error is explained by others that each have fewer
  wrong bits. One that's left out takes no place. It still counts as one of those others, and errors
  that it explains aren't diagnosed, so with faults that share a bit they can end up `unexplained`.
- If errors are still unexplained after eight faults, an audit goes on in rounds. Each diagnoses the
  *narrowest* of them: for each op and bit, the first with the fewest wrong bits that has that bit
  wrong. It ends, before or after a round, when none is left or eight faults are *settled*: they
  aren't left out, and none of that round's errors has their op and only some of their wrong bits.
- An audit lists the first eight faults that it doesn't leave out, in order of their diagnosed errors.
- With `--stop`, a run ends with the lowest-numbered chain in which a core was outvoted, on any number
  of threads. Later chains that other threads had reached count as not run. A vote with no winner
  doesn't stop a run, but an error that an audit met earlier in the same chain does.
- A run that stops early takes about as long as one that asks for just the chains that it ran,
  whatever `--chains` is, on any number of threads. One that finds nothing takes about as long as it
  does without `--stop`, or somewhat longer if ties cut some of its chains short.
