// Which of a core's faults `audit` lists, and in what order.
import server/scenarios { CommandResult, run_command }
import ../main { fault_options, with_tool }

test "an audit lists each of a core's faults, and counts an error for each that fits it"
    with scenarios {
  with_tool(() => {
    faults = fault_options([
      "core=5,op=mul,a0-3=1,flip=12",
      "core=5,op=mul,b8-10=1,flip=40",
      "core=5,op=copy,a60-63=1,flip=3,after=div",
    ])

    expect run_command("audit --chains 10 --steps 5000 {faults}") == CommandResult {
      exit_code: 1,
      stdout: """
        8 cores each ran 10 chains of 5,000 operations, from seed 1.
        Found 1 suspect. The cores that won the votes give signature 10638c6631fb44e7.

        Suspect: core 5
          outvoted     on 1,292 steps

        Fault 1 of core 5
          struck       on 941 steps
          first error  chain 0, step 151
          operation    mul
          trigger      b8-10=1
          wrong bits   40
          short test   mul:0x0:0x700
          its result   0x10000000000, against 0x0 from 7 cores

        Fault 2 of core 5
          struck       on 409 steps
          first error  chain 0, step 161
          operation    mul
          trigger      a0-3=1
          wrong bits   12
          short test   mul:0xf:0x0
          its result   0x1000, against 0x0 from 7 cores

        Fault 3 of core 5
          struck       on 30 steps
          first error  chain 0, step 1265
          operation    copy, right after div
          trigger      a60-63=1
          wrong bits   3
          short test   div:0x0:0x0 copy:0xf000000000000000:0x0
          its result   0xf000000000000008, against 0xf000000000000000 from 7 cores

        """,
    }
  })
}

test "an audit lists four faults in one op, and none of their combinations" with scenarios {
  with_tool(() => {
    faults = fault_options([
      "core=5,op=mul,a0=1,flip=0",
      "core=5,op=mul,a1=1,flip=8",
      "core=5,op=mul,a2=1,flip=16",
      "core=5,op=mul,a3=1,flip=24",
    ])

    command = "audit --chains 2 --steps 5000 {faults}"
    expect run_command(command) == CommandResult {
      exit_code: 1,
      stdout: """
        8 cores each ran 2 chains of 5,000 operations, from seed 1.
        Found 1 suspect. The cores that won the votes give signature b3195ffd80766ef1.

        Suspect: core 5
          outvoted     on 641 steps

        Fault 1 of core 5
          struck       on 338 steps
          first error  chain 0, step 17
          operation    mul
          trigger      a1=1
          wrong bits   8
          short test   mul:0x2:0x0
          its result   0x100, against 0x0 from 7 cores

        Fault 2 of core 5
          struck       on 377 steps
          first error  chain 0, step 27
          operation    mul
          trigger      a2=1
          wrong bits   16
          short test   mul:0x4:0x0
          its result   0x10000, against 0x0 from 7 cores

        Fault 3 of core 5
          struck       on 344 steps
          first error  chain 0, step 17
          operation    mul
          trigger      a0=1
          wrong bits   0
          short test   mul:0x1:0x0
          its result   0x1, against 0x0 from 7 cores

        Fault 4 of core 5
          struck       on 364 steps
          first error  chain 0, step 17
          operation    mul
          trigger      a3=1
          wrong bits   24
          short test   mul:0x8:0x0
          its result   0x1000000, against 0x0 from 7 cores

        """,
    }
  })
}

test "an audit lists eight faults in one op, in the order that they first strike alone"
    with scenarios {
  with_tool(() => {
    faults = fault_options([
      "core=1,op=sub,a0=1,b9=1,flip=0-4",
      "core=1,op=sub,a11=1,a40=1,flip=8",
      "core=1,op=sub,a22=1,b33=1,flip=16-17",
      "core=1,op=sub,a3=1,a55=1,flip=24",
      "core=1,op=sub,b14=1,b60=1,flip=32",
      "core=1,op=sub,a35=1,b5=1,flip=40,flip=42,flip=44",
      "core=1,op=sub,a46=1,flip=48,after=xor",
      "core=1,op=sub,a17=1,b27=1,flip=63",
    ])

    command = "audit --cores 3 --seed 2 --chains 40 --steps 500 {faults}"
    expect run_command(command) == CommandResult {
      exit_code: 1,
      stdout: """
        3 cores each ran 40 chains of 500 operations, from seed 2.
        Found 1 suspect. The cores that won the votes give signature 687d17420920c511.

        Suspect: core 1
          outvoted     on 1,281 steps

        Fault 1 of core 1
          struck       on 386 steps
          first error  chain 0, step 0
          operation    sub
          trigger      a22=1,b33=1
          wrong bits   16-17
          short test   sub:0x400000:0x200000000
          its result   0xfffffffe00430000, against 0xfffffffe00400000 from 2 cores

        Fault 2 of core 1
          struck       on 345 steps
          first error  chain 0, step 22
          operation    sub
          trigger      a17=1,b27=1
          wrong bits   63
          short test   sub:0x20000:0x8000000
          its result   0x7ffffffff8020000, against 0xfffffffff8020000 from 2 cores

        Fault 3 of core 1
          struck       on 394 steps
          first error  chain 0, step 78
          operation    sub
          trigger      a0=1,b9=1
          wrong bits   0-4
          short test   sub:0x1:0x200
          its result   0xfffffffffffffe1e, against 0xfffffffffffffe01 from 2 cores

        Fault 4 of core 1
          struck       on 403 steps
          first error  chain 0, step 47
          operation    sub
          trigger      b14=1,b60=1
          wrong bits   32
          short test   sub:0x0:0x1000000000004000
          its result   0xeffffffeffffc000, against 0xefffffffffffc000 from 2 cores

        Fault 5 of core 1
          struck       on 379 steps
          first error  chain 0, step 228
          operation    sub
          trigger      a11=1,a40=1
          wrong bits   8
          short test   sub:0x10000000800:0x0
          its result   0x10000000900, against 0x10000000800 from 2 cores

        Fault 6 of core 1
          struck       on 361 steps
          first error  chain 0, step 130
          operation    sub
          trigger      a35=1,b5=1
          wrong bits   40,42,44
          short test   sub:0x800000000:0x20
          its result   0x1507ffffffe0, against 0x7ffffffe0 from 2 cores

        Fault 7 of core 1
          struck       on 341 steps
          first error  chain 0, step 0
          operation    sub
          trigger      a3=1,a55=1
          wrong bits   24
          short test   sub:0x80000000000008:0x0
          its result   0x80000001000008, against 0x80000000000008 from 2 cores

        Fault 8 of core 1
          struck       on 60 steps
          first error  chain 1, step 75
          operation    sub, right after xor
          trigger      a46=1
          wrong bits   48
          short test   xor:0x0:0x0 sub:0x400000000000:0x0
          its result   0x1400000000000, against 0x400000000000 from 2 cores

        """,
    }
  })
}

test "an audit lists at most eight faults of a core, and counts the errors that are left"
    with scenarios {
  with_tool(() => {
    faults = fault_options([
      "core=1,op=add,a0=1,flip=0",
      "core=1,op=sub,a0=1,flip=1",
      "core=1,op=mul,a0=1,flip=2",
      "core=1,op=mulh,a0=1,flip=3",
      "core=1,op=div,a0=1,flip=4",
      "core=1,op=and,a0=1,flip=5",
      "core=1,op=or,a0=1,flip=6",
      "core=1,op=xor,a0=1,flip=7",
      "core=1,op=rotl,a0=1,flip=8",
      "core=1,op=copy,a0=1,flip=9",
    ])

    expect run_command("audit --cores 3 --chains 2 --steps 200 {faults}") == CommandResult {
      exit_code: 1,
      stdout: """
        3 cores each ran 2 chains of 200 operations, from seed 1.
        Found 1 suspect. The cores that won the votes give signature 5496909717fa37d8.

        Suspect: core 1
          outvoted     on 141 steps
          unexplained  30 steps

        Fault 1 of core 1
          struck       on 16 steps
          first error  chain 0, step 0
          operation    rotl
          trigger      a0=1
          wrong bits   8
          short test   rotl:0x1:0x0
          its result   0x101, against 0x1 from 2 cores

        Fault 2 of core 1
          struck       on 15 steps
          first error  chain 0, step 2
          operation    and
          trigger      a0=1
          wrong bits   5
          short test   and:0x1:0x0
          its result   0x20, against 0x0 from 2 cores

        Fault 3 of core 1
          struck       on 12 steps
          first error  chain 0, step 4
          operation    div
          trigger      a0=1
          wrong bits   4
          short test   div:0x1:0x0
          its result   0xffffffffffffffef, against 0xffffffffffffffff from 2 cores

        Fault 4 of core 1
          struck       on 15 steps
          first error  chain 0, step 6
          operation    copy
          trigger      a0=1
          wrong bits   9
          short test   copy:0x1:0x0
          its result   0x201, against 0x1 from 2 cores

        Fault 5 of core 1
          struck       on 15 steps
          first error  chain 0, step 9
          operation    add
          trigger      a0=1
          wrong bits   0
          short test   add:0x1:0x0
          its result   0x0, against 0x1 from 2 cores

        Fault 6 of core 1
          struck       on 9 steps
          first error  chain 0, step 11
          operation    mulh
          trigger      a0=1
          wrong bits   3
          short test   mulh:0x1:0x0
          its result   0x8, against 0x0 from 2 cores

        Fault 7 of core 1
          struck       on 17 steps
          first error  chain 0, step 17
          operation    mul
          trigger      a0=1
          wrong bits   2
          short test   mul:0x1:0x0
          its result   0x4, against 0x0 from 2 cores

        Fault 8 of core 1
          struck       on 12 steps
          first error  chain 0, step 28
          operation    xor
          trigger      a0=1
          wrong bits   7
          short test   xor:0x1:0x0
          its result   0x81, against 0x1 from 2 cores

        """,
    }
  })
}

test "of ten faults in one op, an audit lists the first eight to strike alone" with scenarios {
  with_tool(() => {
    faults = fault_options([
      "core=2,op=xor,a0=1,b1=1,flip=0",
      "core=2,op=xor,a5=1,b7=1,flip=7",
      "core=2,op=xor,a10=1,b13=1,flip=14",
      "core=2,op=xor,a15=1,b19=1,flip=21",
      "core=2,op=xor,a20=1,b25=1,flip=28",
      "core=2,op=xor,a25=1,b31=1,flip=35",
      "core=2,op=xor,a30=1,b37=1,flip=42",
      "core=2,op=xor,a35=1,b43=1,flip=49",
      "core=2,op=xor,a40=1,b49=1,flip=56",
      "core=2,op=xor,a45=1,b55=1,flip=63",
    ])

    command = "audit --cores 4 --seed 3 --chains 70 --steps 400 --threads 3 {faults}"
    expect run_command(command) == CommandResult {
      exit_code: 1,
      stdout: """
        4 cores each ran 70 chains of 400 operations, from seed 3.
        Found 1 suspect. The cores that won the votes give signature a0f5b489a5cb5e07.

        Suspect: core 2
          outvoted     on 1,962 steps
          unexplained  948 steps

        Fault 1 of core 2
          struck       on 495 steps
          first error  chain 0, step 17
          operation    xor
          trigger      a0=1,b1=1
          wrong bits   0
          short test   xor:0x1:0x2
          its result   0x2, against 0x3 from 3 cores

        Fault 2 of core 2
          struck       on 550 steps
          first error  chain 0, step 71
          operation    xor
          trigger      a30=1,b37=1
          wrong bits   42
          short test   xor:0x40000000:0x2000000000
          its result   0x42040000000, against 0x2040000000 from 3 cores

        Fault 3 of core 2
          struck       on 566 steps
          first error  chain 0, step 68
          operation    xor
          trigger      a15=1,b19=1
          wrong bits   21
          short test   xor:0x8000:0x80000
          its result   0x288000, against 0x88000 from 3 cores

        Fault 4 of core 2
          struck       on 490 steps
          first error  chain 0, step 4
          operation    xor
          trigger      a45=1,b55=1
          wrong bits   63
          short test   xor:0x200000000000:0x80000000000000
          its result   0x8080200000000000, against 0x80200000000000 from 3 cores

        Fault 5 of core 2
          struck       on 547 steps
          first error  chain 0, step 82
          operation    xor
          trigger      a5=1,b7=1
          wrong bits   7
          short test   xor:0x20:0x80
          its result   0x20, against 0xa0 from 3 cores

        Fault 6 of core 2
          struck       on 469 steps
          first error  chain 0, step 17
          operation    xor
          trigger      a40=1,b49=1
          wrong bits   56
          short test   xor:0x10000000000:0x2000000000000
          its result   0x102010000000000, against 0x2010000000000 from 3 cores

        Fault 7 of core 2
          struck       on 526 steps
          first error  chain 0, step 17
          operation    xor
          trigger      a25=1,b31=1
          wrong bits   35
          short test   xor:0x2000000:0x80000000
          its result   0x882000000, against 0x82000000 from 3 cores

        Fault 8 of core 2
          struck       on 488 steps
          first error  chain 0, step 17
          operation    xor
          trigger      a35=1,b43=1
          wrong bits   49
          short test   xor:0x800000000:0x80000000000
          its result   0x2080800000000, against 0x80800000000 from 3 cores

        """,
    }
  })
}

// It's kept as the evidence for that limit in README.md.
test "a known gap: with faults that share a bit, errors stay unexplained though few are listed"
    with scenarios {
  with_tool(() => {
    faults = fault_options([
      "core=1,op=add,a1=0,flip=0",
      "core=1,op=add,b2=0,flip=2",
      "core=1,op=add,b0=0,flip=0,flip=2",
    ])

    command = "audit --cores 3 --seed 8010 --chains 1 --steps 100 {faults}"
    expect run_command(command) == CommandResult {
      exit_code: 1,
      stdout: """
        3 cores each ran 1 chain of 100 operations, from seed 8010.
        Found 1 suspect. The cores that won the votes give signature 55b7bd96208a80bb.

        Suspect: core 1
          outvoted     on 9 steps
          unexplained  4 steps

        Fault 1 of core 1
          struck       on 7 steps
          first error  chain 0, step 8
          operation    add
          trigger      a1=0
          wrong bits   0
          short test   add:0x0:0x5
          its result   0x4, against 0x5 from 2 cores

        Fault 2 of core 1
          struck       on 5 steps
          first error  chain 0, step 9
          operation    add
          trigger      b2=0
          wrong bits   2
          short test   add:0x2:0x1
          its result   0x7, against 0x3 from 2 cores

        """,
    }
  })
}
