# Notes

## Open questions
None.

## Rules that must always hold
1. A core is blamed only when at least two others agree against it on identical work.
2. While most cores give the right answer, none that gave it is blamed, and all the others are. If
   most of three or more cores do so on every step, an audit also counts every wrong result, and
   prints the healthy signature.
3. Every shortened test was actually seen to fail. Given any that an audit prints, `replay` with the
   same cores and faults blames that suspect.
4. A seed always produces the same operations and healthy signature, and a run the same report, on
   any number of threads.
5. In a scan, a core's first wrong result always changes its running signature, and the change lasts
   to the chain's end if no later result differs. A scan may miss errors that are crafted to cancel
   out. An audit doesn't miss them.
6. A run keeps only a few signatures, and its memory has a ceiling, however long it is and however
   many errors it meets.
7. A trigger is true of the error that was diagnosed.
8. A run with `--stop` ends with the lowest-numbered chain in which a core was outvoted, if there is
   one, even if a tie cut that chain short. So it finds a suspect just when the same run without
   `--stop` does. Apart from its `Stopped early` line, it gives the report and the exit code of a
   run that asks for just the chains that it ran, and later ones that other threads had reached
   count as not run. It takes about as long as that run too, whatever `--chains` is, or somewhat
   longer if ties cut some chains short.
9. A healthy core is blamed without the warning only if more than half of the cores gave the same
   wrong answer.
10. If a core has up to eight faults that flip different bits, each strikes alone at least once, and
    the other cores, two or more, are healthy, an audit lists just those faults, with nothing
    unexplained.

## Other rules
### The cores
- Chains, steps and bits are numbered from 0, as cores are.
- Each chain and each short test starts on reset cores. Only a short test's last result counts.
- Arithmetic wraps, and dividing by zero gives all ones.
- Faults that strike the same result flip each of their bits once. A fault can depend on b even in
  an operation that ignores b.

### Both commands
- A signature has two words, and only the first is printed. A run's signature is the sum of each
  chain's winning signature, and isn't printed if any chain had no winner.
- A run that has both a blame and a chain with no winner reports both.
- While a test is being shrunk, it fails if the suspect loses a vote among itself and its witnesses,
  with the wrong bits of the error that's being diagnosed.

### A scan
- Each chain has one vote, on both words of the signatures.
- A suspect's witnesses are the first four cores, or fewer, that won the first vote that it lost.
- If two faults struck its first error together, the report has the wrong bits and triggering bits
  of both.

### An audit
- The signature folds each step's winning result. Each result that loses is an error, whose wrong
  bits are those that differ from the winner's. A step with no winner has no errors and ends its
  chain, but earlier errors stand.
- A fault *fits* an error that has its operation, its previous operation if it names one, its trigger
  and all its wrong bits. Faults *explain* an error if those that fit it have all its wrong bits
  between them.
- An audit takes a suspect's errors in order of chain and step. One that its faults so far don't
  explain is diagnosed, and adds a fault, until it has eight.
- If errors are still unexplained, it goes on in rounds. Each diagnoses the *narrowest* of them: for
  each op and bit, the first with the fewest wrong bits that has that bit wrong. It ends, before or
  after a round, when none is left or eight faults are *settled*: they aren't left out, and none of
  that round's errors has their op and only some of their wrong bits.
- It *leaves out* each fault whose diagnosed error is explained by others that each have fewer wrong
  bits, and lists the first eight of the rest, in order of their diagnosed errors. A fault that's
  left out still counts as one of those others, and errors that it explains aren't diagnosed.
