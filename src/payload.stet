// Payloads that are scattered over the batches that they arrived in.

// Packets end to end. It's shared and never changes, and is freed once nothing refers to it.
pub type Batch = Frozen<List<u8>>

// Where one packet's payload is. It keeps its batch alive.
internal data Fragment { batch: Batch, start: Size, size: Size } where start + size <= batch.size

internal fn Fragment.bytes(self) -> [u8] { @batch[@start..@start + @size] }

// The fragments' bytes, end to end.
spec fn joined(fragments: [Fragment]) -> [u8] {
  claim result.size == fragments.sum(fragment => fragment.size)

  if fragments.is_empty() { [] } else { fragments[0].bytes() + joined(fragments[1..]) }
}

internal proof fn bytes_after_push(fragments: [Fragment], last: Fragment) {
  claim joined(fragments + [last]) == joined(fragments) + last.bytes()
}

// A run of bytes that may span several packets.
pub type Payload {
  fragments: [Fragment],
  // How many bytes of the first fragment come before this payload.
  skipped: Size,
  pub readonly size: Size,
}
  claim @skipped + @size <= @fragments.sum(fragment => fragment.size)
  claim @fragments.is_empty() or @skipped <= @fragments[0].size

// The bytes that a payload stands for.
pub spec fn Payload.bytes(self) -> [u8] { joined(@fragments)[@skipped..@skipped + @size] }

internal fn Payload.of(fragments: [Fragment], size: Size) -> Payload {
  proved require size == fragments.sum(fragment => fragment.size)

  Payload { fragments, skipped: 0, size }
}

// The bytes in order, as slices of the original batches. None of the slices is empty.
pub fn Payload.slices(self) -> Slices {
  claim never allocates

  Slices { rest: self }
}

pub type Slices { rest: Payload }

pub Slices is Iterator {
  fn next(edit self) -> [u8]? {
    claim never allocates
    claim (result is none) == (old @rest.size == 0)
    claim if result is some(slice) { slice + @rest.bytes() == (old @rest).bytes() }

    Payload { fragments, skipped, size } = @rest
    if size == 0 { return none }
    slice = fragments[0].bytes()[skipped..]
    if size <= slice.size {
      @rest = Payload { fragments, skipped, size: 0 }
      return slice[..size]
    }

    @rest = Payload { fragments: fragments[1..], skipped: 0, size: size - slice.size }
    slice
  }
}

// Copies the bytes to the end of a list.
pub fn Payload.write(self, edit out: List<u8>) {
  claim out == old out + @bytes()

  var slices = @slices()
  while slices.next() is some(slice) {
    invariant out + slices.rest.bytes() == old out + @bytes()
    decreases slices.rest.fragments.size + slices.rest.size

    out.extend(slice)
  }
}

// Removes the first bytes, and returns them as a payload of their own.
internal fn Payload.cut_front(edit self, size: Size) -> Payload {
  require size <= @size

  claim result.bytes() + @bytes() == (old self).bytes()
  claim @fragments.size <= (old @fragments).size
    and identical(@fragments, (old @fragments)[(old @fragments).size - @fragments.size..])

  // Most chains make one piece, and there's no need to look for the end of the last.
  front = Payload { ..self, size }
  if size == @size {
    self = Payload { ..self, size: 0 }
    return front
  }

  var fragments = @fragments, skipped = @skipped + size
  while skipped >= fragments[0].size {
    // Passing over a whole fragment doesn't move the cut.
    invariant joined(fragments)[skipped..] == joined(@fragments)[@skipped + size..]

    skipped -= fragments[0].size
    fragments = fragments[1..]
  }

  self = Payload { fragments, skipped, size: @size - size }
  front
}

// A payload that keeps its batches alive, so that it can be stored while it's sent bit by bit.
internal type KeptPayload {
  fragments: List<Fragment>,
  // The fragment that the rest starts in, so that nothing goes through the earlier ones again.
  first: Size,
  skipped: Size,
  internal readonly size: Size,
} where first <= fragments.size
  claim @skipped + @size <= @fragments[@first..].sum(fragment => fragment.size)
  claim @first == @fragments.size or @skipped <= @fragments[@first].size

// This copies the list of fragments, and none of their bytes.
internal fn Payload.kept(self) -> KeptPayload {
  claim result.size == @size and result.rest().bytes() == @bytes()

  KeptPayload { fragments: copy @fragments, first: 0, skipped: @skipped, size: @size }
}

internal fn KeptPayload.rest(self) -> Payload {
  Payload { fragments: @fragments[@first..], skipped: @skipped, size: @size }
}

internal fn KeptPayload.drop_front(edit self, size: Size) {
  require size <= @size

  claim @size == old @size - size and @rest().bytes() == (old self).rest().bytes()[size..]

  var rest = @rest()
  _ = rest.cut_front(size)
  (@first, @skipped, @size) = (@fragments.size - rest.fragments.size, rest.skipped, rest.size)
}
