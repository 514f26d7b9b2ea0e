// A queue that gives back memory as it empties. A Deque keeps all that it ever needed, so a sender
// could fill one after another, and leave each holding memory for the whole capacity.

// A collection this small isn't worth shrinking, so that ordinary traffic seldom reallocates.
const small_size = 8

// Whether a collection should be shrunk, given the most items that it has had since the last time.
// Three items have then been removed for each one that's moved, so the cost of each stays constant.
internal fn is_worth_shrinking(size: Size, peak: Size) -> Bool {
  peak > small_size and size <= peak / 4
}

internal type Fifo<T: Owned> { items: Deque<T>, peak: Size }

internal spec fn Fifo.list(self) -> [T] { @items.items() }

internal fn Fifo.new() -> Fifo<T> { Fifo { items: Deque(), peak: 0 } }

internal fn Fifo.is_empty(self) -> Bool { @items.is_empty() }

internal fn Fifo.size(self) -> Size { @items.size }

internal fn Fifo.first(self) -> edit T? { @items.first() }

internal fn Fifo.get(self, index: Int) -> read T? { @items.get(index) }

internal fn Fifo.push(edit self, take item: T) {
  claim identical(@list(), (old self).list() + [old item])

  @items.push_back(item)
  @peak = max(@peak, @items.size)
}

internal fn Fifo.pop(edit self) -> T? {
  claim (result is none) == (old self).list().is_empty()
  claim if result is some(first) { identical([first] + @list(), (old self).list()) }

  item = @items.pop_front()
  if is_worth_shrinking(@items.size, @peak) {
    @items.shrink_to_fit()
    @peak = @items.size
  }

  item
}
