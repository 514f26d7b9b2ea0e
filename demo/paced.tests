import random
import system { FakeLog, FakeStdout }
import ../tests/batches { batch_by, batch_of, batch_of_messages, ending, packet_of }
import ../tests/chains { chain_of }

const readme: Str = embed "../README.md"
const source: Str = embed "paced.stet"

test "the paced gateway is the one in README.md, and prints what that shows" {
  var stdout = FakeStdout.new()
  with Console = edit stdout, Log = FakeLog.new() { main() }
  expect readme.contains("That prints:\n\n```\n{stdout.out.utf8_lossy()}```")

  (_, after_import) = source.cut_text("import coalesce")
  expect after_import is some(program)
    and readme.contains("```stet\nimport net/coalesce{program}```")
}

fn printed_by(take gateway: Gateway, batches: [Batch]) -> List<Text> {
  var stdout = FakeStdout.new()
  with Console = edit stdout { gateway.run(batches) }
  stdout.out.utf8_lossy().lines().map(line => copy line)
}

fn three_messages() -> Batch {
  payloads = ["A long, slow message", "Hi", "One too many"]
  batch_by(3, i => ending(packet_of(u32(i + 1), 0, payloads[i])))
}

fn first_bytes(batch: Batch, size: Size) -> Batch { Frozen.of(copy batch[..size]) }

test "a stray byte is reported, and all the same pieces are sent" {
  gateway = Gateway.new(link_size: 24, capacity: 100)
  var printed = printed_by(gateway, [Frozen.of(three_messages()[..] + [0])])
  report = printed.find("the packet at byte 82 of the batch is cut short") else panic("no report")
  printed.remove(report)
  expect printed == printed_by(gateway, [three_messages()])
}

test "wherever a batch is cut, the gateway says so and sends the rest, and the next batch too" {
  kept = each(1..82)
  whole = if kept < 36 { 0 } else if kept < 54 { 36 } else { 54 }
  gateway = Gateway.new(link_size: 24, capacity: 1000)
  var printed = printed_by(gateway, [first_bytes(three_messages(), kept), three_messages()])
  if kept > whole {
    expect printed.remove(0) == "the packet at byte {whole} of the batch is cut short"
  }

  expect printed == printed_by(gateway, [first_bytes(three_messages(), whole), three_messages()])
}

test "a chain goes when it's due, though no batch arrives, and not before" {
  var gateway = Gateway.new(link_size: 24, capacity: 100)
  gateway.joiner = Joiner.new(max_hold: 4500us)
  expect printed_by(gateway, [batch_of([packet_of(1, 0, "So")])]) == ["6 ms: flow 1 at 0: [So]"]
}

// What was printed for a flow's pieces, without the times.
fn pieces_of(flow: Int, printed: [Text]) -> List<Text> {
  printed.filter_map(line => line.cut_text(" ms: flow {flow} at ").1.map(piece => copy piece))
}

test "all three messages go out whole" {
  printed = printed_by(Gateway.new(link_size: 24, capacity: 100), [three_messages()])
  expect pieces_of(1, printed) == ["0: [A long, ]", "8: [slow mes]", "16: [sage] end"]
  expect pieces_of(2, printed) == ["0: [Hi] end"]
  expect pieces_of(3, printed) == ["0: [One too ]", "8: [many] end"]
}

// The routes differ, so that each packet is a chain, and one call delivers all three.
fn message_in_three_chains() -> Batch {
  payloads = ["aaaabbbb", "ccccdddd", "e"]
  batch_by(3, i => {
    header = Header { flow: 1, position: u32(8 * i), route: u32(i), ends_message: i == 2 }
    Packet { header, payload: payloads[i] }
  })
}

test "a chain that's refused as full leaves no hole in its message" {
  printed = printed_by(Gateway.new(link_size: 20, capacity: 60), [message_in_three_chains()])
  expect pieces_of(1, printed)
    == ["0: [aaaa]", "4: [bbbb]", "8: [cccc]", "12: [dddd]", "16: [e] end"]
}

// Reads a flow's pieces as its receiver would, with a full stop where a message ends.
fn received_by(flow: Int, printed: [Text]) -> Text {
  var received = ""
  for piece in pieces_of(flow, printed) {
    expect piece.starts_with("{received.size - received.count(".")}: [")
    received.add(piece.cut('[').1?.cut(']').0 else panic("a piece shows its payload"))
    received = received.replace("|", "")
    if piece.ends_with(" end") { received.add(".") }
  }

  received
}

test "each flow's messages arrive whole and in order, if each packet fits the queue" (seed: Int) {
  var rng = random.new(seed), sent: List<Text> = ["", "", ""], positions = [u32(0); 3]
  (link_size, max_packet) = (rng.between(17, 30), rng.between(1, 12))
  capacity = max_packet + 16 * max_packet.ceil_div(link_size - 16) + rng.below(60)
  letters = List.filled_by(1000, _ => u8(rng.between('a', 'z')))
  batches = List.filled_by(rng.between(1, 4), _ => batch_by(rng.below(10), _ => {
    flow = rng.below(3)
    header = Header { flow: u32(flow), position: positions[flow], ends_message: rng.chance(0.3) }
    payload = letters[rng.below(letters.size - max_packet)..][..rng.between(1, max_packet)]
    positions[flow] += u32(payload.size)
    sent[flow].add(payload.utf8_lossy() + if header.ends_message { "." } else { "" })
    Packet { header, payload }
  }))

  printed = printed_by(Gateway.new(link_size, capacity), batches)
  for flow in 0..3 { expect received_by(flow, printed) == sent[flow] }
}

// Flow 2's chain would fit at once, and the second batch shows when it's taken by being cut short.
test "later chains and batches wait behind a chain that's refused as full" {
  first = batch_of_messages(["aaaabbbb", "ccccdddd", "e"])
  expect printed_by(Gateway.new(link_size: 20, capacity: 60), [first, Frozen.of([0])]) == [
    "1 ms: flow 0 at 0: [aaaa]",
    "2 ms: flow 0 at 4: [bbbb] end",
    "the packet at byte 0 of the batch is cut short",
    "3 ms: flow 1 at 0: [cccc]",
    "4 ms: flow 2 at 0: [e] end",
    "5 ms: flow 1 at 4: [dddd] end",
  ]
}

test "only a chain that can never fit is dropped, and that's reported" {
  batch = batch_of_messages(["twelve bytes", "thirteen more", "ok"])
  printed = printed_by(Gateway.new(link_size: 20, capacity: 60), [batch])
  expect (received_by(0, printed), received_by(2, printed)) == ("twelve bytes.", "ok.")
  expect printed.filter(line => line.contains("flow 1"))
    == ["flow 1 is dropped: the chain alone exceeds the send queue's capacity"]
}

fn is_accepted(size: Size, link_size: LinkSize, capacity: Capacity) -> Bool {
  var queue = SendQueue.new(link_size, capacity)
  chain = chain_of(1, List.filled(size, u8(0)))
  queue.add(chain) catch _ {}
  queue.waiting_bytes() > 0
}

test "the largest size is the most that the queue can take" (room: u16, spare: u16) {
  (link_size, capacity) = (17 + Int(room) % 2000, 17 + Int(spare))
  largest = largest_size(link_size, capacity)
  expect is_accepted(largest, link_size, capacity)
  expect largest == 65_535 or not is_accepted(largest + 1, link_size, capacity)
}

expect largest_size(1500, 65_536) == 64_832
expect (largest_size(1500, 66_254), largest_size(1500, 66_255)) == (65_534, 65_535)
