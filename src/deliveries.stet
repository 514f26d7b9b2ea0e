// Hands finished chains to the caller, and remembers them for the proofs.

import ./chain { Chain }

// Every chain that `deliver` has been given, in order, and as it was before any edit.
internal type Deliveries { internal readonly chains: ProofOnly<List<Chain>> = proof_only([]) }

internal fn Deliveries.new() -> Deliveries { Deliveries {} }

// Lends a chain to `deliver`, and then lets go of its batches.
internal inline fn Deliveries.lend(edit self, edit chain: Chain, deliver: fn(edit Chain)) {
  claim identical(@chains, old @chains + [old chain])
  claim chain.packet_count() == 0

  @chains = proof_only(@chains + [chain])
  deliver(edit chain)
  chain.clear()
}
