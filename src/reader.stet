// Goes through the packets of a batch.

import ./packet { PayloadSize, RawHeader, header_size }
import ./payload { Batch, Fragment }
import ./receiver { Seen, end_of_packets, seen_in_batch, seen_in_packet }

internal type Reader {
  internal readonly batch: read Batch,
  // Where the next packet starts.
  internal readonly offset: Size = 0,
  // The size of the longest payload so far.
  internal readonly longest_payload: PayloadSize = 0,
}
  claim end_of_packets(@batch[..], @offset) == end_of_packets(@batch[..], 0)

internal fn Reader.new(batch: read Batch) -> Reader { Reader { batch } }

internal spec fn Reader.unread(self, flow: u32) -> [Seen] {
  seen_in_batch(@batch[..], @offset, flow)
}

// The next packet's header, or none if the batch ends before that packet does.
internal inline fn Reader.peek(self) -> RawHeader? {
  claim if result is none {
    @offset == end_of_packets(@batch[..], 0) and every flow: u32 { @unread(flow).is_empty() }
  }

  bytes = @batch[..]
  if @offset > bytes.size - header_size { return none }
  header = RawHeader.read(bytes, @offset)
  if @offset + header_size + header.payload_size() > bytes.size { return none }
  header
}

// Moves past the packet whose header `peek` returned, and returns its payload.
internal inline fn Reader.advance(edit self, header: RawHeader) -> Fragment {
  require @offset + header_size + header.payload_size() <= @batch.size
  proved require @peek() == header

  claim @offset > old @offset
  claim every flow: u32 {
    (old self).unread(flow)
      == seen_in_packet(header.decoded(), result.bytes(), flow) + @unread(flow)
  }

  (start, size) = (@offset + header_size, header.payload_size())
  @offset = start + size
  @longest_payload = max(@longest_payload, size)
  Fragment { batch: @batch, start, size }
}
