// Makes chains for the send queue's tests, in the only way that a user can.

import coalesce { Batch, Chain, Header, Joiner }
import ./batches { batch_of_parts }

// Joins a packet for each of the parts. Only the last can end a message.
pub fn chain_of_parts(header: Header, parts: [[u8]]) -> Chain {
  chains = chains_in(batch_of_parts(header, parts))
  expect chains.size == 1
  chains[0]
}

pub fn chain_of(flow: u32, payload: [u8], priority: coalesce.Priority = 0) -> Chain {
  chain_of_parts(Header { flow, position: 0, priority }, [payload])
}

pub fn urgent_chain(flow: u32, payload: [u8], priority: coalesce.Priority = 0) -> Chain {
  chain_of_parts(Header { flow, position: 0, priority, is_urgent: true }, [payload])
}

pub fn chains_in(batch: Batch) -> List<Chain> {
  var joiner = Joiner.new(max_hold: 0s), chains = List<Chain>()
  joiner.push(batch, MonotonicTime.distant_past(), (edit chain) => chains.push(chain))
  chains
}
