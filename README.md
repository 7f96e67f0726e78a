# corefinder

Finds a simulated core that quietly miscalculates. Every core runs the same chains of arithmetic and
copying, and folds each result into a signature. If a core is outvoted, corefinder bisects to its
first wrong step, shrinks that to a short test, and names the operation and the bits that trigger it.

    stet build -o tmp/corefinder

Plant a fault in core 5 of 8, which the finder can't see, and scan for it:

    $ tmp/corefinder scan --fault core=5,op=mul,a3=1,a40-47=1,b8-15=0,flip=12
    8 cores each ran 1,000 chains of 100,000 operations, from seed 1.
    Found 1 suspect. The cores that won the votes give signature e4ad9e4261eeb4c1.

    Suspect: core 5
      outvoted     on 1,000 chains
      witnesses    cores 0, 1, 2, 3
      first error  chain 0, step 868
      operation    mul
      trigger      a3=1,a40-47=1,b8-15=0
      wrong bits   12
      short test   mul:0xff0000000008:0x0
      its result   0x1000, against the witnesses' 0x0

Run that short test again, on every core:

    $ tmp/corefinder replay --fault core=5,op=mul,a3=1,a40-47=1,b8-15=0,flip=12 mul:0xff0000000008:0x0
    7 of 8 cores give 0x0.
    Core 5 gives 0x1000.

`tmp/corefinder scan --plant 2 --seed 7` makes up two faults and looks for them, and
`tmp/corefinder list --chain 3 --steps 10` prints a chain's operations with their right results.
Each command's `--help` has its options.

| Exit code | Meaning |
|-|-|
| 0 | The cores all agree |
| 1 | A core is blamed |
| 2 | The command line is wrong |
| 3 | Cores disagree, but no answer won, so nobody is blamed |

## Faults
| Term | Meaning |
|-|-|
| `core=5` | The faulty core, counting from 0 |
| `op=mul` | The operation that goes wrong |
| `flip=12` | The result's bit that's wrong, or a range such as `flip=0-7`. It can be repeated |
| `a3=1`, `b8-15=0` | Optional: only when these bits of the operands a and b have that value |
| `after=div` | Optional: only right after that operation |

The operations work on 64-bit words. They are `add`, `sub`, `mul`, `mulh` (the product's high half),
`div` (by b's low half), `and`, `or`, `xor`, `rotl`, `copy` (a), `copylo` (a's low half into b) and
`copyrev` (a, with its bytes reversed).

The default scan is 100 million operations on each of 8 cores, and takes about a second on four
threads. Each bit in a trigger makes it about half as likely, so one of more than some 20 bits may
need more `--chains`. Memory doesn't grow with the number of chains or their length.

## What's proved
- On each chain, a core is blamed only if at least two others have one signature and it has another.
- If more than half of three or more cores give the right signature for a chain, none of them is
  blamed for it, and all the rest are.
- On the test that a diagnosis ends with, the suspect gives one answer, and at least two witnesses
  give another.
- Folding in a wrong result always changes a signature, and folding the same result into two
  different signatures leaves them different. Several wrong results could still cancel out by chance.

## What's only tested
- That the vector code gives each core the signature that it gives when it runs alone.
- Adding up the chains' votes, and printing the report.
- That a seed gives fixed operations, and the same report on any number of threads.
- That bisecting finds the first wrong step, and that shrinking recovers just what was planted.

Memory was measured by hand.
