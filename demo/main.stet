// A walkie-talkie stack built on radiobuf. Start with transport.stet and mesh.stet to see the
// package in use.

import cli
import ./air { LossPercent }
import ./simulation { BlockCount }

// Carries made-up messages between two radios, by way of a relay, over lossy channels.
data Options {
  messages: Size = 3_000_000,  // how many messages to carry
  loss: LossPercent = 10,      // the percentage of frames that each hop loses
  blocks: BlockCount = 8192,   // the size of the pool, in blocks of 256 bytes
  seed: Int = 1,               // chooses the messages and the losses
}

Options is cli.Cli

fn main() -> u8 {
  options = cli.read<Options>("demo") catch e { return cli.report(e) }
  start = Clock.monotonic()
  report = simulation.run(options.messages, options.loss, options.blocks, options.seed)
  elapsed = Clock.monotonic() - start

  print_row("messages delivered", report.delivered)
  print_row("messages garbled", report.garbled)
  print_row("frames sent", report.frames_sent)
  print_row("frames that failed their CRC", report.damaged_frames)
  print_row("frames dropped for lack of room", report.frames_without_room)
  print_row("bytes of payload", report.payload_bytes)
  print_row("bytes written to the pool", report.bytes_written)
  print_row("bytes sent", report.bytes_sent)
  print_row("most blocks in use", report.peak_blocks)
  print_row("blocks leaked", report.leaked_blocks)
  print_row("links leaked", report.leaked_links)
  print_row("milliseconds", elapsed.ms())
  if report.garbled == 0 and report.leaked_blocks == 0 and report.leaked_links == 0 { 0 } else { 1 }
}

fn print_row(label: Str, number: Int) {
  Console.print(label.pad_end(32) + number.with_commas().pad_start(14))
}
