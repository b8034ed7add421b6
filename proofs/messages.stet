// Why a call on some of a pool's messages leaves all the others alone.

part of radiobuf

// The links of a list of at most two messages, which is the most that a call takes or gives.
spec fn Pool.chains(self, messages: [Message]) -> [LinkId] {
  (if messages.size > 0 { @chain(messages[0]) } else { [] })
    + if messages.size > 1 { @chain(messages[1]) } else { [] }
}

internal proof fn messages_exchanged(
  before: Pool,
  after: Pool,
  others: [Message],
  given: [Message],
  gotten: [Message],
) {
  require given.size <= 2, gotten.size <= 2, before.has_just(others + given)
  require after.has_exchanged(before, before.chains(given), after.chains(gotten))
  require every message in gotten { after.has(message) }
  require gotten.size < 2 or are_apart(after.chain(gotten[0]), after.chain(gotten[1]))
  claim after.has_just(others + gotten)
  claim after.bytes_of_each(others) == before.bytes_of_each(others)

  was = others + given
  now = others + gotten
  prove every i in 0..others.size {
    before.has(others[i]) and are_apart(before.chain(others[i]), before.chains(given))
  } by {
    prove was[i] == others[i]
    prove every k in 0..given.size { was[others.size + k] == given[k] }
  }

  prove every i in 0..others.size {
    after.has(others[i])
      and after.chain(others[i]) == before.chain(others[i])
      and after.bytes_of(others[i]) == before.bytes_of(others[i])
      and are_apart(after.chain(others[i]), after.chains(gotten))
  } by {
    message_kept(before, after, before.chains(given), after.chains(gotten), others[i])
  }

  prove every k in 0..gotten.size { now[others.size + k] == gotten[k] }
  prove given.sum(message => message.link_count) == before.chains(given).size
  prove gotten.sum(message => message.link_count) == after.chains(gotten).size
}

// The same, for a call that has left the first `kept` messages of a list where they were.
internal proof fn last_messages_exchanged(
  before: Pool,
  after: Pool,
  was: [Message],
  now: [Message],
  kept: Int,
) {
  require 0 <= kept <= was.size <= kept + 2, kept <= now.size <= kept + 2
  require before.has_just(was), identical(now[..kept], was[..kept])
  require after.has_exchanged(before, before.chains(was[kept..]), after.chains(now[kept..]))
  require every message in now[kept..] { after.has(message) }
  require now.size < kept + 2 or are_apart(after.chain(now[kept]), after.chain(now[kept + 1]))
  claim after.has_just(now)
  claim after.bytes_of_each(now[..kept]) == before.bytes_of_each(now[..kept])

  messages_exchanged(before, after, now[..kept], was[kept..], now[kept..])
}

internal proof fn viewed_by_messages(pool: Pool, messages: [Message]) {
  spec all = range_list(0, pool.block_count())

  require pool.has_just(messages)

  claim all.count(block => not pool.is_viewed_by(messages, block))
    == all.count(at => not pool.is_viewed(BlockId(u32.wrap(at))))

  prove every block in all {
    pool.is_viewed_by(messages, block) == pool.is_viewed(BlockId(u32.wrap(block)))
  }
}
