// A simulated channel to one radio, which loses, cuts short, repeats and reorders frames.
//
// A real driver would hand a frame's views to its transmitter. Here all the radios share one pool,
// so the frame itself is passed on.

import radiobuf { Message, Pool }
import random

// The share of frames that are lost outright. A quarter as many are cut short, and as many echo.
pub type LossPercent = Int where 0 <= it < 100

pub type Air {
  loss: LossPercent,
  rng: random.Rng,
  arriving: Deque<Message>,
  echoes: Deque<Message>,
  pub readonly frames_sent: Int = 0,
  pub readonly bytes_sent: Int = 0,
}

pub fn Air.new(loss: LossPercent, take rng: random.Rng) -> Air {
  Air { loss, rng, arriving: Deque(), echoes: Deque() }
}

pub fn Air.transmit(edit self, edit pool: Pool, take frame: Message) {
  @frames_sent += 1
  @bytes_sent += frame.size

  if @rng.below(100) < @loss {
    pool.release(frame)
    return
  }

  if @rng.below(400) < @loss { pool.drop_back(edit frame, @rng.between(0, frame.size)) }
  if @rng.below(400) < @loss { @echo(edit pool, frame) }
  @arriving.push_back(frame)
}

fn Air.echo(edit self, edit pool: Pool, frame: Message) {
  // In a dry pool there's just no echo.
  echo = pool.hold(frame) catch _ { return }
  @echoes.push_back(echo)
}

// Returns the next frame of this round, or none when the round is over. The echoes arrive in the
// next round, and so after frames that were sent later.
pub fn Air.receive(edit self) -> Message? {
  if @arriving.pop_front() is some(frame) { return frame }
  while @echoes.pop_front() is some(echo) { @arriving.push_back(echo) }
  none
}

pub fn Air.close(take self, edit pool: Pool) {
  Air { arriving, echoes, .. } = take self
  for frame in take arriving.into_list() { pool.release(frame) }
  for frame in take echoes.into_list() { pool.release(frame) }
}
