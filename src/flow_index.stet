// Finds the slot that has a flow's chain.
//
// Most flows have a cell to themselves, which one multiplication finds. But senders choose the
// flows, and can make them all share a cell. So a flow whose cell is taken goes in a Map, whose
// hash they can't predict, and nothing is ever searched one by one.

import ./slot_lists { SlotIndex, nowhere }

// Most cells are empty with 64 flows open, since the processor can't predict a collision.
const cell_bits = 9
const cell_count = 1 << cell_bits

type CellIndex = Int where 0 <= it < cell_count

type Cell {
  flow: u32 = 0,
  at: SlotIndex = nowhere,
  // How many of this cell's flows are in `overflow`.
  overflow_count: Size = 0,
}

fn Cell.has(self, flow: u32) -> Bool { @flow == flow and @at != nowhere }

internal type FlowIndex { cells: List<Cell>, overflow: Map<u32, SlotIndex> }
  where cells.size == cell_count
  claim every place, cell in @cells {
    cell.overflow_count == @overflow.keys().count(flow => cell_of(flow) == place)
  }

  // No flow is in two places.
  claim every place, cell in @cells {
    if cell.at != nowhere { cell_of(cell.flow) == place and not @overflow.has(cell.flow) }
  }

internal fn FlowIndex.new() -> FlowIndex {
  claim every flow: u32 { result.get(flow) is none }

  FlowIndex { cells: List.filled(cell_count, Cell {}), overflow: Map() }
}

internal inline fn FlowIndex.get(self, flow: u32) -> SlotIndex? {
  claim never panics
  claim terminates

  cell = @cells[cell_of(flow)]
  if cell.has(flow) { return cell.at }
  if cell.overflow_count == 0 { return none }
  @overflow.get(flow)
}

internal inline fn FlowIndex.add(edit self, flow: u32, at: SlotIndex) {
  proved require @get(flow) is none, at != nowhere

  claim never panics
  claim terminates
  claim @get(flow) == at
  claim every other: u32 { other == flow or @get(other) == (old self).get(other) }

  edit cell = @cells[cell_of(flow)]
  if cell.at == nowhere {
    (cell.flow, cell.at) = (flow, at)
  } else {
    @overflow[flow] = at
    cell.overflow_count += 1
  }
}

internal inline fn FlowIndex.remove(edit self, flow: u32) {
  proved require @get(flow) is not none

  claim never panics
  claim terminates
  claim @get(flow) is none
  claim every other: u32 { other == flow or @get(other) == (old self).get(other) }

  edit cell = @cells[cell_of(flow)]
  if cell.has(flow) {
    cell.at = nowhere
  } else {
    @overflow.swap_remove(flow)
    cell.overflow_count -= 1
  }
}

// The top bits of a product with the golden ratio spread out flows that are numbered in turn.
inline fn cell_of(flow: u32) -> CellIndex {
  CellIndex((u64(flow) *% 0x9e37_79b9_7f4a_7c15) >> (64 - cell_bits))
}
