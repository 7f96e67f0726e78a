# Notes

## Open questions
- **Is "two others agree against it" enough for blame?** SPEC.md only says that it's needed. Two
  cores with the same fault also agree against every healthy core. So we ask for more: those who
  agree must be the largest group, with no tie. A healthy core can still be blamed if the largest
  group all give the same wrong answer, since the finder has nothing to go by but the cores.
- **Does a fault strike every time that its data comes up?** We take "occasionally" to mean that the
  data is rare. A fault that comes and goes on the same data, as with heat, isn't simulated.

## Rules that must always hold
1. A core is blamed only when at least two others agree against it on identical work.
2. While most cores give the right answer, none that gave it is blamed, and all the others are.
3. Every shortened test was actually seen to fail.
4. A seed always produces the same operations and healthy signature, on any number of threads.
5. One wrong result never goes unnoticed: it always changes the chain's signature.
6. A run keeps only a few signatures, so a longer one takes no more memory.
