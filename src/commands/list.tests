// What `list` prints.
import server/scenarios { run_command }
import ../main { with_tool }

// People keep seeds and signatures, so these values must never change.
test "a seed's operations are fixed" with scenarios {
  with_tool(() => {
    expect run_command("list --steps 2").stdout.lines() == [
      "  step  op       a                 b                 result            signature",
      "     0  rotl     e43130601dfc93db  00000003ff000000  e43130601dfc93db  58c179fdeb5c5151",
      "     1  copyrev  5374dcf7692f4e1c  80000007ffffffff  1c4e2f69f7dc7453  a3ba0ed9d037623e",
    ]

    expect run_command("list --steps 5000").stdout.ends_with("80b09650de47e125\n")
  })
}
