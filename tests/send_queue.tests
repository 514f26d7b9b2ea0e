// The send queue's cases, as a user would meet them.

import coalesce { Chain, Header, Piece, SendQueue }
import ./chains { chain_of, chain_of_parts, urgent_chain }

const ample: Int = Int.max_value()

fn queue_of(chains: [Chain], capacity: Int = ample) -> SendQueue {
  var queue = SendQueue.new(link_size: 20, capacity)
  for chain in chains { queue.add(chain) }
  queue
}

fn message(flow: u32, position: u32, payload: Str) -> Chain {
  chain_of_parts(Header { flow, position, ends_message: true }, [payload.bytes])
}

fn text_of(piece: Piece) -> Text { piece.payload.slices().map(s => s.utf8_lossy()).join("|") }

// Shows a piece's flow, its position and its slices, with a full stop if it ends a message.
fn details_of(piece: Piece) -> Text {
  end = if piece.header.ends_message { "." } else { "" }
  "{piece.header.flow}@{piece.header.position}:{text_of(piece)}{end}"
}

// Takes every piece that's offered, and returns them with what the call reports.
fn sent(
  edit queue: SendQueue,
  room: Int = ample,
  show: fn(Piece) -> Text = text_of,
) -> (Text, Int) {
  var pieces = List<Text>()
  taken = queue.send(room, piece => {
    pieces.push(show(piece))
    true
  })

  (pieces.join(" "), taken)
}

fn state_of(queue: SendQueue) -> (Int, Size, Size?) {
  (queue.waiting_bytes(), queue.waiting_flow_count(), queue.next_size())
}

fn ten_letters() -> Chain {
  chain_of_parts(Header { flow: 1, position: 0, ends_message: true }, [
    "abc".bytes,
    "defghij".bytes,
  ])
}

fn three_flows() -> SendQueue {
  chains = [chain_of(1, "AAAABBBBCCCC"), chain_of(2, "xxxxyy")]
  queue_of(chains + [message(3, 0, "p"), message(3, 1, "q"), message(3, 2, "r")])
}

test "a chain goes out in whole pieces, as the link has room" {
  var queue = queue_of([ten_letters()])
  expect state_of(queue) == (58, 1, 20)
  expect sent(edit queue, 19) == ("", 0)
  expect sent(edit queue, 39, details_of) == ("1@0:abc|d", 20)
  expect sent(edit queue, 38, details_of) == ("1@4:efgh 1@8:ij.", 38)
  expect state_of(queue) == (0, 0, none)
}

test "a refusal says whether the chain could fit later" {
  var queue = queue_of([ten_letters()], capacity: 74)
  x = chain_of(2, "x")
  expect queue.add(x) fails :full
  queue.add(chain_of(3, ""))
  expect queue.waiting_bytes() == 74
  expect queue.add(chain_of(4, "thirteen byte")) fails :exceeds_capacity
  expect sent(edit queue, 20) == ("abc|d", 20)
  queue.add(x)
  expect queue.waiting_bytes() == 71 and queue.waiting_flow_count() == 3
}

test "flows take turns of at least one link size, in one call or in many" {
  var whole = three_flows(), paced = three_flows()
  expect sent(edit whole) == ("AAAA xxxx p q BBBB yy r CCCC", 149)
  expect List.filled_by(8, _ => sent(edit paced, 20).0).join(" ") == "AAAA xxxx p q BBBB yy r CCCC"
}

test "no piece is skipped for a smaller one, and a declined piece isn't sent" {
  var queue = three_flows(), offered = List<Text>()
  expect sent(edit queue, 19) == ("", 0)
  taken = queue.send(ample, piece => {
    offered.push(text_of(piece))
    offered.size == 1
  })

  expect offered == ["AAAA", "xxxx"] and taken == 20 and queue.waiting_bytes() == 129
  expect sent(edit queue).0 == "xxxx p q BBBB yy r CCCC"
}

test "a flow stands in the line for its next piece's priority" {
  var queue = queue_of([
    chain_of(1, "aaaabbbb"),
    chain_of(1, "cccc", priority: 9),
    chain_of(2, "xxxxyyyy", priority: 5),
    chain_of(3, "mmmmnnnn"),
  ])

  expect sent(edit queue).0 == "xxxx yyyy aaaa mmmm bbbb cccc nnnn"
}

test "a turn that was interrupted goes on from where it stopped" {
  messages = [message(3, 0, "p"), message(3, 1, "q"), message(3, 2, "r")]
  var queue = queue_of(messages + [chain_of(1, "AAAA")])
  expect sent(edit queue, 17).0 == "p"
  queue.add(chain_of(2, "zzzz", priority: 1))
  expect sent(edit queue).0 == "zzzz q AAAA r"
}

test "a chain's flow is the one in its header, edits included" {
  var first = chain_of_parts(Header { flow: 1, position: 4_294_967_294 }, ["aaaabbbb".bytes])
  var second = chain_of_parts(Header { flow: 2, position: 6 }, ["cccc".bytes])
  (first.header.flow, second.header.flow) = (7, 7)
  var queue = queue_of([first, second])
  expect queue.waiting_flow_count() == 1
  expect sent(edit queue, ample, details_of).0 == "7@4294967294:aaaa 7@2:bbbb 7@6:cccc"
}

test "a full chain on the smallest link needs 17 bytes for each of its own" {
  chain = chain_of(1, List.filled(65_535, u8('a')))
  var too_small = SendQueue.new(17, 1_114_094), queue = SendQueue.new(17, 1_114_095)
  expect too_small.add(chain) fails :exceeds_capacity
  queue.add(chain)
  expect sent(edit queue) == (List.filled(65_535, "a").join(" "), 1_114_095)
}

test "100,000 flows take their turns in the order that they were added" {
  var queue = queue_of([]), chain = chain_of(0, "aaaabbbb")
  for flow in 0..100_000 {
    chain.header.flow = u32(flow)
    queue.add(chain)
  }

  firsts = List.filled_by(100_000, flow => "{flow}@0:aaaa")
  seconds = List.filled_by(100_000, flow => "{flow}@4:bbbb")
  expect sent(edit queue, ample, details_of).0 == (firsts + seconds).join(" ")
}

test "an urgent chain goes ahead of an ordinary one" {
  urgent = chain_of_parts(Header { flow: 2, position: 0, is_urgent: true }, ["stop!".bytes])
  var queue = queue_of([chain_of(1, "aaaabbbb"), urgent])
  expect sent(edit queue).0 == "stop ! aaaa bbbb"
}

test "a flow that runs out loses the rest of its turn" {
  var queue = queue_of([message(1, 0, "p"), chain_of(2, "AAAA")])
  expect sent(edit queue, 17).0 == "p"
  for chain in [message(1, 1, "q"), message(1, 2, "r"), chain_of(3, "BBBB")] { queue.add(chain) }
  expect sent(edit queue).0 == "AAAA q r BBBB"
}

test "a room of 0 or less sends nothing, and a capacity of 0 accepts nothing" {
  var queue = queue_of([chain_of(1, "")]), closed = queue_of([], capacity: 0)
  expect sent(edit queue, each(0, -1, Int.min_value())) == ("", 0)
  expect state_of(queue) == (16, 1, 16)
  expect closed.add(chain_of(1, "")) fails :exceeds_capacity
}

fn marks_of(piece: Piece) -> Text {
  "{details_of(piece)}/{piece.header.priority}{if piece.header.is_urgent { "/urgent" } else { "" }}"
}

test "urgent pieces go ahead of every priority, and the end of a message doesn't" {
  var stop = urgent_chain(3, "stop!")
  stop.header.ends_message = true
  var queue = queue_of([chain_of(1, "aaaabbbb", priority: 63), message(2, 0, "xxxx"), stop])
  expect sent(edit queue, ample, marks_of)
    == ("3@0:stop/0/urgent 3@4:!./0/urgent 1@0:aaaa/63 1@4:bbbb/63 2@0:xxxx./0", 97)
}

test "urgent chains go whole, in the order that they were added" {
  chains = [
    urgent_chain(1, "AAAABBBB"),
    urgent_chain(2, "xx", priority: 9),
    urgent_chain(1, "C"),
    urgent_chain(3, ""),
  ]

  var whole = queue_of(chains), paced = queue_of(chains)
  expect sent(edit whole) == ("AAAA BBBB xx C ", 91)
  expect List.filled_by(5, _ => sent(edit paced, 20))
    == [("AAAA", 20), ("BBBB", 20), ("xx", 18), ("C", 17), ("", 16)]
}

test "a turn that an urgent piece interrupts goes on from where it stopped" {
  messages = [message(3, 0, "p"), message(3, 1, "q"), message(3, 2, "r")]
  var queue = queue_of(messages + [chain_of(1, "AAAA")])
  expect sent(edit queue, 17).0 == "p"
  queue.add(urgent_chain(2, "zzzz"))
  expect sent(edit queue).0 == "zzzz q AAAA r"
}

test "a call ends at an urgent piece that doesn't fit or is declined" {
  var queue = queue_of([chain_of(1, "p")]), offered = List<Text>()
  expect queue.next_size() == 17
  queue.add(urgent_chain(2, "stop"))
  expect queue.next_size() == 20
  expect sent(edit queue, 19) == ("", 0)
  taken = queue.send(ample, piece => {
    offered.push(text_of(piece))
    false
  })

  expect offered == ["stop"] and taken == 0 and state_of(queue) == (37, 2, 20)
  expect sent(edit queue).0 == "stop p"
}

test "a flow joins the back of its line when its urgent piece is taken" {
  var queue = queue_of([urgent_chain(1, "U"), chain_of(1, "aaaa"), chain_of(2, "xxxx")])
  expect queue.waiting_flow_count() == 2
  expect sent(edit queue, 17).0 == "U"
  queue.add(chain_of(3, "mmmm"))
  expect sent(edit queue).0 == "xxxx aaaa mmmm"
}

test "an urgent chain gets no extra capacity" {
  var queue = queue_of([chain_of(1, "aaaabbbb")], capacity: 40)
  alarm = urgent_chain(2, "!")
  expect queue.add(alarm) fails :full
  expect queue.add(urgent_chain(2, "nine byte")) fails :exceeds_capacity
  expect sent(edit queue, 20).0 == "aaaa"
  queue.add(alarm)
  expect queue.waiting_bytes() == 37
  expect sent(edit queue).0 == "! bbbb"
}

test "a chain is urgent if its header says so, edits included" {
  var first = urgent_chain(1, "aaaa"), second = chain_of(2, "xxxx")
  (first.header.is_urgent, second.header.is_urgent) = (false, true)
  var queue = queue_of([first, second])
  expect sent(edit queue, ample, marks_of).0 == "2@0:xxxx/0/urgent 1@0:aaaa/0"
}

test "an urgent chain is held back by its flow's earlier pieces, which take their usual turns" {
  var queue = queue_of([
    chain_of(1, "aaaabbbb"),
    chain_of(2, "xxxxyyyy"),
    chain_of(3, "mmmm", priority: 9),
    urgent_chain(1, "stop!"),
  ])

  expect sent(edit queue).0 == "mmmm aaaa xxxx bbbb stop ! yyyy"
}

test "an urgent chain is passed by later ones only while it's held back" {
  held = [urgent_chain(1, "A"), urgent_chain(1, "B")]
  var queue = queue_of([chain_of(1, "aaaa")] + held + [urgent_chain(2, "X")])
  expect sent(edit queue, 37).0 == "X aaaa"
  for chain in [urgent_chain(2, "Y"), urgent_chain(1, "C"), urgent_chain(2, "Z")] {
    queue.add(chain)
  }

  expect sent(edit queue).0 == "A B Y C Z"
}

test "a flow's own urgent piece ends its turn" {
  own = [chain_of(1, "p"), urgent_chain(1, "U"), chain_of(1, "q")]
  var queue = queue_of(own + [chain_of(2, "xxxx")])
  expect sent(edit queue).0 == "p U xxxx q"
}

test "an empty piece's header counts toward its flow's turn" {
  var queue = queue_of(List.filled(3, chain_of(1, "")) + [chain_of(2, "xxxx")], capacity: 1000)
  expect sent(edit queue, ample, details_of) == ("1@0: 1@0: 2@0:xxxx 1@0:", 68)
}

test "one flow can fill the capacity, so that even the highest priority is refused" {
  var queue = queue_of([chain_of(1, "aaaabbbbcccc")], capacity: 60)
  x = chain_of(2, "x", priority: 63)
  expect queue.add(x) fails :full
  expect sent(edit queue, 20).0 == "aaaa"
  queue.add(x)
  expect queue.waiting_bytes() == 57
  expect sent(edit queue).0 == "x bbbb cccc"
}
