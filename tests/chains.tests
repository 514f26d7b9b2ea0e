// Makes chains for the send queue's tests, in the only way that a user can.

import coalesce { Batch, Chain, Header, Joiner, Packet }

// Joins a packet for each of the parts. Only the last can end a message.
pub fn chain_of_parts(header: Header, parts: [[u8]]) -> Chain {
  var bytes = List<u8>(), position = header.position
  for i, payload in parts {
    ends_message = header.ends_message and i == parts.size - 1
    Packet { header: Header { ..header, position, ends_message }, payload }.write(edit bytes)
    position = position +% u32(payload.size)
  }

  chains = chains_in(Frozen.of(bytes))
  expect chains.size == 1
  chains[0]
}

pub fn chain_of(flow: u32, payload: [u8], priority: coalesce.Priority = 0) -> Chain {
  chain_of_parts(Header { flow, position: 0, priority }, [payload])
}

pub fn urgent_chain(flow: u32, payload: [u8], priority: coalesce.Priority = 0) -> Chain {
  chain_of_parts(Header { flow, position: 0, priority, is_urgent: true }, [payload])
}

pub fn chains_in(batch: Batch) -> List<Chain> {
  var joiner = Joiner.new(max_hold: 0s), chains = List<Chain>()
  joiner.push(batch, MonotonicTime.distant_past(), (edit chain) => chains.push(chain))
  chains
}
