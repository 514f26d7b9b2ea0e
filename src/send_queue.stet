// Holds chains for one link, and gives out their pieces as the link has room.

import ./backlogs { Backlogs }
import ./chain { Chain }
import ./cuts { Cut, total_size }
import ./lines { Lines }
import ./packet { Priority }
import ./splitter { LinkSize, Piece }
import ./unsent { Unsent, wire_size }

// The most bytes that may wait. Like every size here, it counts each piece's header.
pub type Capacity = Int where it >= 0

// A chain that's refused as `full` fits once enough has been sent. The other kind never will.
pub type Refusal = full | exceeds_capacity

pub Refusal is Shown {
  fn text(self) -> Text {
    match self {
      :full => "the send queue is full for now"
      :exceeds_capacity => "the chain alone exceeds the send queue's capacity"
    }
  }
}

pub type SendQueue {
  link_size: LinkSize,
  capacity: Capacity,
  bytes: Int = 0,
  backlogs: Backlogs = Backlogs.new(),
  lines: Lines,
}
  claim @bytes == @backlogs.size() and @bytes <= @capacity
  claim @lines.turn_size == @link_size
  // A waiting flow stands once in the line for its next piece's priority, and in no other.
  claim every priority: Priority {
    every flow: u32 {
      @lines.line(priority).count_of(flow)
        == Int(@backlogs.cuts(flow).first()?.header.priority == priority)
    }
  }

pub fn SendQueue.new(link_size: LinkSize, capacity: Capacity) -> SendQueue {
  SendQueue { link_size, capacity, lines: Lines.new(turn_size: link_size) }
}

// The size of all the pieces that haven't been taken.
pub fn SendQueue.waiting_bytes(self) -> Int { @bytes }

pub fn SendQueue.waiting_flow_count(self) -> Size { @backlogs.flow_count() }

// The least room in which `send` would offer a piece. It's none if nothing waits.
pub fn SendQueue.next_size(self) -> Size? { @backlogs.first(try @lines.front()).next_size() }

// Adds all of a chain's pieces, under its header as it now stands, or else fails and changes
// nothing. The queue shares the chain's batches, and the caller still has the chain either way.
pub fn SendQueue.add(edit self, chain: Chain) fails Refusal {
  size = wire_size(chain, @link_size)
  if size > @capacity { fail :exceeds_capacity }
  if size > @capacity - @bytes { fail :full }

  is_new_flow = @backlogs.add(Unsent.of(chain, @link_size))
  if is_new_flow { @lines.join(chain.header.flow, chain.header.priority) }
  @bytes += size
}

// Offers pieces one by one, and returns how many bytes were taken. `offer` returns true to take a
// piece, or false to leave it waiting. The call ends at a piece that's declined or doesn't fit in
// what's left of the room, or when nothing waits.
pub fn SendQueue.send(edit self, room: Int, offer: fn(Piece) -> Bool) -> Int {
  var taken = 0
  while @lines.front() is some(flow) {
    chain = @backlogs.first(flow)
    size = chain.next_size()
    if size > room - taken or not offer(chain.next_piece()) { break }

    @take_piece(flow, size)
    taken += size
  }

  taken
}

fn SendQueue.take_piece(edit self, flow: u32, size: Size) {
  proved require @lines.front() == flow
  proved require @backlogs.cuts(flow).first()?.size() == size

  @lines.count_piece(size, next: @backlogs.advance(flow))
  @bytes -= size
}
