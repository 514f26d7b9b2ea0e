import ../tests/batches { batch_of, ending, packet_of, urgent }
import ./packet { Packet }

// Shows a chain's slices, and then ! if it's urgent, and a full stop if it ends a message.
fn shown(chain: Chain) -> Text {
  var text = chain.payload().slices().map(slice => slice.utf8_lossy()).join("|")
  if chain.header.is_urgent { text.add("!") }
  if chain.header.ends_message { text.add(".") }
  text
}

fn with_position(chain: Chain) -> Text { "{shown(chain)} at {chain.header.position}" }

fn time_at(elapsed: Duration) -> MonotonicTime { MonotonicTime.distant_past() + elapsed }

fn Joiner.pushed(
  edit self,
  packets: [Packet],
  elapsed: Duration = 0s,
  show: fn(Chain) -> Text = shown,
) -> List<Text> {
  var delivered = List<Text>()
  @push(batch_of(packets), time_at(elapsed), (edit chain) => delivered.push(show(chain)))
  delivered
}

fn Joiner.expired(edit self, elapsed: Duration, show: fn(Chain) -> Text = shown) -> List<Text> {
  var delivered = List<Text>()
  @expire(time_at(elapsed), (edit chain) => delivered.push(show(chain)))
  delivered
}

fn Joiner.flushed(edit self, show: fn(Chain) -> Text = shown) -> List<Text> {
  var delivered = List<Text>()
  @flush((edit chain) => delivered.push(show(chain)))
  delivered
}

test "flows that are mixed together are joined across batches" {
  var joiner = Joiner.new()
  expect joiner.pushed([packet_of(1, 0, "ab"), packet_of(2, 2, "X"), packet_of(1, 2, "c")]) == []
  expect joiner.pushed([]) == []
  expect joiner.pushed([packet_of(2, 3, "Y"), packet_of(1, 3, "d")]) == []
  expect joiner.open_flow_count() == 2
  expect joiner.flushed() == ["ab|c|d", "X|Y"]
  expect joiner.flushed() == []
}

test "a gap, a late packet and a repeat each end a chain, and nothing is reordered" {
  var joiner = Joiner.new()
  expect joiner.pushed([packet_of(1, 0, "a"), packet_of(1, 2, "c")]) == ["a"]
  expect joiner.pushed([packet_of(1, 1, "b"), packet_of(1, 1, "b")]) == ["c", "b"]
  expect joiner.flushed() == ["b"]
}

test "the end of a message is joined, and ends its chain" {
  var joiner = Joiner.new()
  expect joiner.pushed([packet_of(1, 0, "a"), ending(packet_of(1, 1, "b")), packet_of(1, 2, "c")])
    == ["a|b."]
  expect joiner.flushed() == ["c"]
}

test "an urgent or empty packet comes out at once, after its flow's earlier bytes" {
  var joiner = Joiner.new()
  expect joiner.pushed([packet_of(2, 0, "X"), packet_of(1, 0, "a")]) == []
  expect joiner.pushed([urgent(packet_of(1, 1, "b"))]) == ["a", "b!"]
  expect joiner.pushed([packet_of(1, 2, "c"), ending(packet_of(1, 3, ""))]) == ["c", "."]
  expect joiner.flushed() == ["X"]
}

test "one flow too many ends the oldest chain" {
  var joiner = Joiner.new(max_flows: 2)
  expect joiner.pushed([packet_of(1, 0, "a"), packet_of(2, 0, "X"), packet_of(1, 1, "b")]) == []
  expect joiner.pushed([packet_of(3, 0, "7")]) == ["a|b"]
  expect joiner.flushed() == ["X", "7"]
}

test "a packet that isn't held takes no other flow's place" {
  var joiner = Joiner.new(max_flows: 1)
  expect joiner.pushed([packet_of(1, 0, "a"), ending(packet_of(2, 0, "X"))]) == ["X."]
  expect joiner.flushed() == ["a"]
}

test "a chain ends at the largest size, or when the next packet would take it past that" {
  var joiner = Joiner.new(max_chain_size: 8)
  expect joiner.pushed([packet_of(1, 0, "abc"), packet_of(1, 3, "defgh")]) == ["abc|defgh"]
  expect joiner.open_flow_count() == 0
  packets = [packet_of(1, 8, "ij"), packet_of(1, 10, "klmnopq")]
  expect joiner.pushed(packets, show: with_position) == ["ij at 8"]
  expect joiner.flushed(with_position) == ["klmnopq at 10"]
}

test "a packet of the largest size or more comes out at once, and takes no other flow's place" {
  var joiner = Joiner.new(max_flows: 1, max_chain_size: 4)
  packets = [packet_of(2, 0, "x"), packet_of(1, 0, "abcd"), packet_of(1, 4, "efghij")]
  expect joiner.pushed(packets, show: with_position) == ["abcd at 0", "efghij at 4"]
  expect joiner.open_flow_count() == 1
  expect joiner.pushed([packet_of(2, 1, "yyyyy")]) == ["x", "yyyyy"]
  expect joiner.open_flow_count() == 0
}

test "a batch that's cut short gives up its whole packets, and says where the damage starts" {
  var joiner = Joiner.new()
  whole = batch_of([packet_of(1, 0, "ab"), packet_of(1, 2, "cd")])
  cut = Frozen.of(copy whole[..each(19..36)])
  expect joiner.push(cut, time_at(0s), (edit _) => {}) fails Truncated { offset: 18 }
  expect joiner.pushed([ending(packet_of(1, 2, "e"))]) == ["ab|e."]
}

expect "{Truncated { offset: 18 }}" == "the packet at byte 18 of the batch is cut short"

test "a chain that's kept outlives its batch, and an edit to it doesn't reach the next" {
  var joiner = Joiner.new(), kept = List<Chain>()
  for text in ["one", "two"] {
    joiner.push(batch_of([ending(packet_of(1, 0, text))]), time_at(0s), (edit chain) => {
      chain.header.hop_limit -= 1
      kept.push(chain)
    })
  }

  expect kept.map(chain => (shown(chain), chain.header.hop_limit)) == [("one.", 63), ("two.", 63)]
}

test "a chain that `deliver` swaps in is neither held nor delivered" {
  var joiner = Joiner.new(max_flows: 1), kept = List<Chain>()
  batch = batch_of([
    ending(packet_of(9, 0, "X")),
    packet_of(1, 0, "a"),
    packet_of(2, 0, "b"),
    packet_of(1, 1, "c"),
  ])
  joiner.push(batch, time_at(0s), (edit chain) => {
    kept.push(chain)
    chain = copy kept[0]
  })

  expect kept.map(shown) == ["X.", "a", "b"]
  expect joiner.flushed() == ["c"]
}

test "a timer runs from a chain's first packet" {
  var joiner = Joiner.new(max_hold: 100us)
  expect joiner.next_deadline() is none
  expect joiner.pushed([packet_of(1, 0, "a")], 0us) == []
  expect joiner.pushed([packet_of(1, 1, "b"), packet_of(2, 0, "X")], 60us) == []
  expect joiner.next_deadline() == time_at(100us)
  expect joiner.expired(99us) == []
  expect joiner.expired(100us) == ["a|b"]
  expect joiner.next_deadline() == time_at(160us)
}

test "a chain that's due takes no more packets" {
  var joiner = Joiner.new(max_hold: 100us)
  expect joiner.pushed([packet_of(1, 0, "a")], 0us) == []
  expect joiner.pushed([packet_of(1, 1, "b")], 100us) == ["a"]
}

test "with no hold, packets are only joined within a batch" {
  var joiner = Joiner.new(max_hold: 0s)
  expect joiner.pushed([packet_of(1, 0, "a"), packet_of(2, 0, "X"), packet_of(1, 1, "b")])
    == ["a|b", "X"]
}

test "a chain that's due isn't stuck behind one that was given a later time" {
  var joiner = Joiner.new(max_hold: 100us)
  expect joiner.pushed([packet_of(1, 0, "a")], 1h) == []
  expect joiner.pushed([packet_of(2, 0, "X")], 0us) == []
  expect joiner.next_deadline() == time_at(100us)
  expect joiner.expired(100us) == ["X"]
}

// Each chain is given an earlier time than the one before it.
fn joiner_going_backward() -> Joiner {
  var joiner = Joiner.new(max_flows: 3, max_hold: 100us)
  expect joiner.pushed([packet_of(1, 0, "one")], 50us) == []
  expect joiner.pushed([packet_of(2, 0, "two")], 45us) == []
  expect joiner.pushed([packet_of(3, 0, "three")], 40us) == []
  expect joiner.next_deadline() == time_at(140us)
  joiner
}

test "chains that are due come out in the order that they started, whatever their times" {
  var joiner = joiner_going_backward()
  expect joiner.expired(145us) == ["two", "three"]
  expect joiner.next_deadline() == time_at(150us)
}

test "the chain that gives up its place is the one that started first, whatever its time" {
  var joiner = joiner_going_backward()
  expect joiner.pushed([packet_of(4, 0, "four")], 41us) == ["one"]
  expect joiner.next_deadline() == time_at(140us)
}

test "the longest hold doesn't overflow into the past" {
  var joiner = Joiner.new(max_hold: Duration.from_seconds(Int.max_value()))
  expect joiner.pushed([packet_of(1, 0, "a")], 1h) == []
  expect joiner.expired(1_000_000h) == []
  expect joiner.pushed([packet_of(2, 0, "X")], 100_000_000h) == []
  expect joiner.flushed() == ["a", "X"]
}

test "hundreds of flows can be open, and come out oldest first" {
  var joiner = Joiner.new(max_flows: Int.max_value())
  names = List.filled_by(300, flow => "{flow}")
  firsts = List.filled_by(names.size, flow => packet_of(u32(flow) << 20, 0, names[flow]))
  seconds = firsts.map(first => packet_of(first.header.flow, u32(first.payload.size), "+"))
  expect joiner.pushed(firsts + seconds.reversed()) == []
  expect joiner.flushed() == names.map(name => "{name}|+")
}

test "with a largest size of 1, nothing is joined or held" {
  var joiner = Joiner.new(max_chain_size: 1)
  packets = [packet_of(1, 0, "a"), packet_of(1, 1, "b")]
  expect joiner.pushed(packets, show: with_position) == ["a at 0", "b at 1"]
  expect joiner.open_flow_count() == 0 and joiner.next_deadline() is none
}

test "the end of a message comes out alone if it would take its chain past the largest size" {
  var joiner = Joiner.new(max_chain_size: 4)
  packets = [packet_of(1, 0, "abc"), ending(packet_of(1, 3, "de"))]
  expect joiner.pushed(packets, show: with_position) == ["abc at 0", "de. at 3"]
  expect joiner.open_flow_count() == 0
}

test "a packet that would take a chain past the largest size starts its own timer" {
  var joiner = Joiner.new(max_hold: 100us, max_chain_size: 4)
  expect joiner.pushed([packet_of(1, 0, "abc")], 0us) == []
  expect joiner.pushed([packet_of(1, 3, "de")], 60us) == ["abc"]
  expect joiner.next_deadline() == time_at(160us)
  expect joiner.expired(159us) == []
  expect joiner.expired(160us, with_position) == ["de at 3"]
}

test "a packet that's given an earlier time doesn't bring its chain's deadline forward" {
  var joiner = Joiner.new(max_hold: 100us)
  expect joiner.pushed([packet_of(1, 0, "a")], 50us) == []
  expect joiner.pushed([packet_of(1, 1, "b")], 10us) == []
  expect joiner.next_deadline() == time_at(150us)
  expect joiner.expired(149us) == []
  expect joiner.expired(150us) == ["a|b"]
}

test "with no hold, a batch that's cut short is delivered before the call fails" {
  var joiner = Joiner.new(max_hold: 0s), delivered = List<Text>()
  whole = batch_of([packet_of(1, 0, "ab"), packet_of(1, 2, "cd")])
  cut = Frozen.of(whole[..] + List.filled(15, u8(0)))
  expect joiner.push(
    cut,
    time_at(0s),
    (edit chain) => delivered.push(shown(chain)),
  ) fails Truncated { offset: 36 }
  expect delivered == ["ab|cd"] and joiner.open_flow_count() == 0
}

test "flows that send in turn are only joined if they can all be open" {
  firsts = [packet_of(1, 0, "a"), packet_of(2, 0, "x"), packet_of(3, 0, "m")]
  seconds = [packet_of(1, 1, "b"), packet_of(2, 1, "y"), packet_of(3, 1, "n")]
  var too_small = Joiner.new(max_flows: 2), joiner = Joiner.new(max_flows: 3)
  expect too_small.pushed(firsts[..] + seconds) == ["a", "x", "m", "b"]
  expect too_small.flushed() == ["y", "n"]
  expect joiner.pushed(firsts[..] + seconds) == []
  expect joiner.flushed() == ["a|b", "x|y", "m|n"]
}
