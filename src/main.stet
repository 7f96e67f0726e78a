// corefinder: finds a simulated core that quietly miscalculates.
import cli
import ./chain { Chain, Count }
import ./core { Core, Run }
import ./report

// Finds a simulated core that quietly miscalculates.
type Command =
  | list(ListOptions)  // print a chain's operations, with a healthy core's results

data ListOptions {
  seed: u64 = 1,      // chooses the operations
  chain: Count = 0,   // which of the seed's chains, from 0
  steps: Count = 20,  // how many operations to print
}

Command is cli.Cli

fn run_list(options: ListOptions) -> u8 {
  var run = Run(Core.healthy(), Chain(options.seed, options.chain, options.steps))
  Console.print(report.listing_heading)
  for position in 0..options.steps {
    (operation, answer) = run.step()
    Console.print(report.listing_row(position, operation, answer, run.signature))
  }

  0
}

fn main() -> u8 {
  command = cli.read<Command>("corefinder") catch e { return cli.report(e) }
  match command {
    :list(options) => run_list(options)
  }
}
