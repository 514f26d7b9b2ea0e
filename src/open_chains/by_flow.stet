// Keeps the index in step with the slots, so that a flow's chain is found without a search.

part of open_chains

// The index finds each slot that has a flow, and no other.
spec fn finds_just(index: FlowIndex, flows: [u32?]) -> Bool {
  opaque

  (every flow: u32 {
    if index.get(flow) is some(at) { 0 <= at < flows.size and flows[at] == flow }
  })
    and every at in 0..flows.size {
      if flows[at] is some(flow) { index.get(flow) == at }
    }
}

// Where the flow's chain is, if it has one.
internal inline fn OpenChains.find(self, flow: u32) -> SlotIndex? {
  proved require @is_well_formed()
  claim never panics
  claim terminates
  claim if result is some(at) { @is_open(at) and @chain_at(at).flow() == flow }
  claim if result is none {
    every held in @held() { held.chain.flow() != flow }
  }

  proof index_has_flow(self, flow)
  @by_flow.get(flow)
}

// Makes a free slot the one that's found for a flow.
inline fn OpenChains.join_index(edit self, at: SlotIndex, flow: u32) {
  spec flows = (old self).flows()

  proved require finds_just(@by_flow, flows), 0 <= at < flows.size and flows[at] is none
  proved require not flows.has(flow)

  claim never panics
  claim terminates
  claim finds_just(@by_flow, flows.with_item_at(at, flow))
  claim identical(self, OpenChains { ..old self, by_flow: @by_flow })

  @by_flow.add(flow, at)
}

inline fn OpenChains.leave_index(edit self, at: SlotIndex) {
  spec flows = (old self).flows()

  proved require finds_just(@by_flow, flows), 0 <= at < flows.size and flows[at] is not none

  claim never panics
  claim terminates
  claim finds_just(@by_flow, flows.with_item_at(at, none))
  claim identical(self, OpenChains { ..old self, by_flow: @by_flow })

  @by_flow.remove(@slot(at).chain.flow())
}

proof fn index_has_flow(open: OpenChains, flow: u32) {
  require open.is_well_formed()

  claim if open.by_flow.get(flow) is some(at) {
    open.is_open(at) and open.chain_at(at).flow() == flow
  } else {
    every held in open.held() { held.chain.flow() != flow }
  }

  held_is_open_slots(open)
}
