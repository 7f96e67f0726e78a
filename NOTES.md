# Notes

## Open questions
- **Is it acceptable that errors can be hidden on purpose?** `canceling_pair` in src/helpers.tests is
  two faults that are crafted to cancel each other out. A two-step scan of seed 11 says that all
  agree, and a four-step one names the core but finds no short test. We know of no way to hide a
  single wrong result, as rule 5 forbids, but can't rule one out either. To be sure, the cores would
  have to be compared at every step, and not by their signatures.
- **Are four witnesses enough to judge a short test?** If several of them share a fault that flips the
  same bit of the same op as the suspect's, and that the blamed chain never met, they can outvote the
  truth. The right core is still named, but its trigger can gain or lose a bit, and at worst its test
  is one that it gets right, as `replay` then shows. The known gap in src/diagnose.tests has this,
  with 96 of 100 cores healthy. Asking every core would mend it, but diagnosing would then take time
  in proportion to the suspects times the cores.
- **Is "two others agree against it" enough for blame?** SPEC.md only says that it's needed. Two
  cores with the same fault also agree against every healthy core. So we ask for more: those who
  agree must be the largest group, with no tie. A healthy core can still be blamed if the largest
  group all give the same wrong answer, since the finder has nothing to go by but the cores. That
  group needn't be a majority: of 8 cores, 3 with one fault get 2 healthy ones blamed if the other 3
  have faults that differ, and the signature that's printed is then wrong too. Asking for a majority
  would call that a tie, but would also name nobody when most cores have faults that differ.
- **Does a fault strike every time that its data comes up?** We take "occasionally" to mean that the
  data is rare. A fault that comes and goes on the same data, as with heat, isn't simulated.

## Rules that must always hold
1. A core is blamed only when at least two others agree against it on identical work.
2. While most cores give the right answer, none that gave it is blamed, and all the others are.
3. Every shortened test was actually seen to fail.
4. A seed always produces the same operations and healthy signature, on any number of threads.
5. One wrong result never goes unnoticed: it always changes the chain's signature. (This is only
   partly assured. See the first open question.)
6. A run keeps only a few signatures, so a longer one takes no more memory.

## Other rules
- Chains, steps, cores and bits are numbered from 0. There are from 2 to 2^32 cores, and two can
  show a disagreement but never blame anyone.
- Each chain starts on reset cores, and has a vote of its own.
- A signature has two words. Cores are compared on both, and only the first is printed.
- A scan's signature is the sum of each chain's winning signature, so it's the healthy one whenever
  the winners were right. It isn't printed if any chain had no winner.
- A scan that has both a blame and a chain with no winner exits with 1, and reports both.
- A suspect's witnesses are the first four cores, or fewer, that won the first vote that it lost.
- Only a suspect's first error is diagnosed, even if it has several faults. If two struck that
  result together, the report has the wrong bits and triggering bits of both.
- A short test starts on reset cores, and only its last result counts. While shrinking, it fails if
  the suspect loses a vote among itself and its witnesses, with the first error's wrong bits. It
  keeps the triggering bits and previous op that the first error needed. `replay` asks every core.
- A triggering bit is one whose flip alone, in the first error or in the short test, puts any of the
  wrong bits right.
- If an error doesn't repeat outside its chain, the core is still named, but with no short test.
- Faults that strike the same result flip each of their bits once. A fault can depend on b even in
  an operation that ignores b.
- Arithmetic wraps, and dividing by zero gives all ones.
