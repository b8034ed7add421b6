// Times the package on a protocol stack's load, written as an ordinary caller would write it.

import cli
import ./stack

// Passes made-up messages through a protocol stack that has one pool, of about 4 MB.
data Options {
  messages: Size = 20_000_000,        // how many messages to pass
  block_size: stack.BlockSize = 256,  // the size of the pool's blocks
}

Options is cli.Cli

fn main() -> u8 {
  options = cli.read<Options>("bench") catch e { return cli.report(e) }
  start = Clock.monotonic()
  report = stack.run(options.messages, options.block_size)
  Console.print("{report}")
  Log.line("{(Clock.monotonic() - start).ms()} ms")
  if report.garbled == 0 and report.leaked == 0 { 0 } else { 1 }
}
