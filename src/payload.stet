// Payloads that are scattered over the batches that they arrived in.

// Packets end to end. It's shared and never changes, and is freed once nothing refers to it.
pub type Batch = Frozen<List<u8>>

// Where one packet's payload is. It keeps its batch alive.
internal data Fragment { batch: Batch, start: Size, size: Size } where start + size <= batch.size

fn Fragment.bytes(self) -> [u8] { @batch[@start..@start + @size] }

// A run of bytes that may span several packets.
pub type Payload {
  fragments: [Fragment],
  // How many bytes of the first fragment come before this payload.
  skipped: Size,
  pub readonly size: Size,
}
  claim @skipped + @size <= @fragments.sum(fragment => fragment.size)
  claim @fragments.is_empty() or @skipped <= @fragments[0].size

internal fn Payload.of(fragments: [Fragment], size: Size) -> Payload {
  proved require size == fragments.sum(fragment => fragment.size)

  Payload { fragments, skipped: 0, size }
}

// The bytes in order, as slices of the original batches. None of the slices is empty.
pub fn Payload.slices(self) -> Slices { Slices { rest: self } }

pub type Slices { rest: Payload }

pub Slices is Iterator {
  fn next(edit self) -> [u8]? {
    claim never allocates

    Payload { fragments, skipped, size } = @rest
    if size == 0 { return none }
    slice = fragments[0].bytes()[skipped..].first_items(size)
    @rest = Payload { fragments: fragments[1..], skipped: 0, size: size - slice.size }
    slice
  }
}

// Removes the first bytes, and returns them as a payload of their own.
internal fn Payload.cut_front(edit self, size: Size) -> Payload {
  require size <= @size

  front = Payload { ..self, size }
  var fragments = @fragments, skipped = @skipped + size
  while not fragments.is_empty() and skipped >= fragments[0].size {
    invariant skipped <= fragments.sum(fragment => fragment.size)

    skipped -= fragments[0].size
    fragments = fragments[1..]
  }

  self = Payload { fragments, skipped, size: @size - size }
  front
}
