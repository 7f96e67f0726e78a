// What `list` prints.
import server/scenarios { CommandResult, run_command }
import ../main { with_tool }

// People keep seeds and signatures, so these values must never change.
test "a seed's operations are fixed" with scenarios {
  with_tool(() => {
    expect run_command("list --steps 2").stdout.lines() == [
      "  step  op       a                 b                 result            signature",
      "     0  rotl     e43130601dfc93db  00000003ff000000  e43130601dfc93db  58c179fdeb5c5151",
      "     1  copyrev  5374dcf7692f4e1c  80000007ffffffff  1c4e2f69f7dc7453  a3ba0ed9d037623e",
    ]

    expect run_command("list --steps 5000").stdout.ends_with("80b09650de47e125\n")
  })
}

test "list prints a later chain of the largest seed" with scenarios {
  with_tool(() => {
    command = "list --seed 18446744073709551615 --chain 3 --steps 6"
    expect run_command(command) == CommandResult {
      stdout: """
          step  op       a                 b                 result            signature
             0  sub      2e2c5506d34e5d77  c0000000000fffff  6e2c5506d33e5d78  6fab21db15670ad9
             1  mul      275412a991075430  1d76fb93af5584f3  7fbeb748354da990  4d4590019c2bd38c
             2  sub      1095c5f03012c7ba  ba58aea935ed46c4  563d1746fa2580f6  bf0ca4c2da04525a
             3  sub      1d76fb93af5584f3  11d066fa1fc29e81  0ba694998f92e672  70fef70c801f1823
             4  rotl     0591d93acc44b720  46b51448e9c5e2d6  4eb3112dc8016476  443a44a4a0510361
             5  mul      ba58aea935ed46c4  9bcc8f9c45b6edbf  6100dd5f09e3403c  634fe85ba2672c9d

        """,
    }
  })
}
