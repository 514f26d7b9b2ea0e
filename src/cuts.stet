// The pieces that a chain should be cut into. Only claims use this. They say that `split` and a
// send queue both give just these.

import ./packet { Header, Priority }
import ./receiver { moved }

// A piece, apart from where its bytes are kept.
pub spec data Cut { header: Header, bytes: List<u8> }

pub spec fn Cut.size(self) -> Int { 16 + @bytes.size }

pub spec fn total_size(cuts: [Cut]) -> Int {
  claim result >= 16 * cuts.size

  cuts.sum(cut => cut.size())
}

pub spec fn in_flow(cuts: [Cut], flow: u32) -> [Cut] { cuts.filter(cut => cut.header.flow == flow) }

pub spec fn starts_urgent(cuts: [Cut]) -> Bool { not cuts.is_empty() and cuts[0].header.is_urgent }

pub spec fn are_all_urgent(cuts: [Cut]) -> Bool {
  every cut in cuts { cut.header.is_urgent }
}

// The line that a flow stands in, given its next piece. An urgent piece needs none.
pub spec fn line_for(next: Cut?) -> Priority? {
  if next is some(cut) and not cut.header.is_urgent { cut.header.priority } else { none }
}

pub spec fn cuts_of(header: Header, bytes: [u8], link_size: Int) -> [Cut] {
  decreases bytes.size

  claim not result.is_empty()
  claim every cut in result {
    cut.header.flow == header.flow and cut.header.priority == header.priority
  }

  claim every cut in result { cut.header.is_urgent == header.is_urgent }

  room = link_size - 16
  if not 0 < room < bytes.size { return [Cut { header, bytes }] }
  first = Cut { header: Header { ..header, ends_message: false }, bytes: bytes[..room] }
  [first] + cuts_of(moved(header, room), bytes[room..], link_size)
}

internal proof fn size_of_cuts(header: Header, bytes: [u8], link_size: Int) {
  spec room = link_size - 16

  require room > 0
  decreases bytes.size

  claim cuts_of(header, bytes, link_size).size == max(bytes.size.ceil_div(room), 1)
  claim total_size(cuts_of(header, bytes, link_size))
    == bytes.size + 16 * cuts_of(header, bytes, link_size).size

  if room < bytes.size { size_of_cuts(moved(header, room), bytes[room..], link_size) }
}
