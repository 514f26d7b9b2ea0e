// A slow, plain send queue, written from its rules. It cuts each chain as it's added, searches
// lists for everything, and shares no code with the package.

import ./plain { PlainPacket, cut }

// A flow's place in a line, and what it has sent in its turn.
type Place { flow: Int, priority: Int, sent: Int = 0 }

pub type PlainQueue {
  link_size: Int,
  capacity: Int,
  pieces: List<PlainPacket> = [],
  // All the lines together, in the order of joining.
  places: List<Place> = [],
}

pub fn PlainQueue.new(link_size: Int, capacity: Int) -> PlainQueue {
  PlainQueue { link_size, capacity }
}

pub fn PlainQueue.waiting_bytes(self) -> Int { @pieces.sum(piece => piece.wire_size()) }

pub fn PlainQueue.waiting_flow_count(self) -> Size { Set.of(@pieces.map(piece => piece.flow)).size }

// Returns the name of the refusal, if there is one.
pub fn PlainQueue.add(edit self, chain: PlainPacket) -> Text? {
  pieces = cut(chain, @link_size)
  size = pieces.sum(piece => piece.wire_size())
  if size > @capacity { return "exceeds_capacity" }
  if @waiting_bytes() + size > @capacity { return "full" }
  if @first_of(chain.flow) is none and not chain.is_urgent {
    @places.push(Place { flow: chain.flow, priority: chain.priority })
  }

  @pieces.extend(pieces)
  none
}

pub fn PlainQueue.next(self) -> PlainPacket? {
  if @first_urgent() is some(at) { return @pieces[at] }
  @pieces[try @first_of(@places[try @front()].flow)]
}

// Takes at most `wanted` pieces, and declines the next. Returns those that were offered, and the
// bytes that were taken.
pub fn PlainQueue.send(edit self, room: Int, wanted: Int) -> (List<PlainPacket>, Int) {
  var offered = List<PlainPacket>(), taken = 0
  while @next() is some(piece) and taken + piece.wire_size() <= room {
    offered.push(piece)
    if offered.size > wanted { break }
    taken += piece.wire_size()
    if @first_urgent() is some(at) { @take_urgent(at) } else { @take_ordinary() }
  }

  (offered, taken)
}

// The oldest urgent piece that wouldn't pass a piece of its own flow.
fn PlainQueue.first_urgent(self) -> Int? {
  for at, piece in @pieces {
    if piece.is_urgent and @first_of(piece.flow) == at { return at }
  }

  none
}

fn PlainQueue.take_urgent(edit self, at: Int) {
  flow = @pieces.remove(at).flow
  if @line_of(flow) is some(priority) { @places.push(Place { flow, priority }) }
}

fn PlainQueue.take_ordinary(edit self) {
  at = @front() else panic("a flow is waiting")
  Place { flow, priority, .. } = @places[at]
  piece = @pieces.remove(@first_of(flow) else panic("it has a piece"))
  @places[at].sent += piece.wire_size()

  next_priority = @line_of(flow)
  if @places[at].sent >= @link_size or next_priority != priority {
    @places.remove(at)
    if next_priority is some(line) { @places.push(Place { flow, priority: line }) }
  }
}

fn PlainQueue.line_of(self, flow: Int) -> Int? {
  next = @pieces[try @first_of(flow)]
  if next.is_urgent { none } else { next.priority }
}

fn PlainQueue.front(self) -> Int? {
  highest = try @places.map(place => place.priority).max()
  @places.find_where(place => place.priority == highest)
}

fn PlainQueue.first_of(self, flow: Int) -> Int? { @pieces.find_where(piece => piece.flow == flow) }
