// What proved.stet needs to know about a joiner's insides. This file is only here for its proofs.

part of joiner

pub proof fn undelivered_bytes_may_wait(joiner: Joiner) {
  require joiner.holds_only_what_may_wait()

  claim every flow: u32 {
    undelivered = seen_in_chains(joiner.waiting(), flow)
    joiner.taken(flow) == seen_in_chains(joiner.delivered(), flow) + undelivered
      and every seen in undelivered { seen.may_wait() }
  } by {
    chain.bytes_may_wait(joiner.waiting(), joiner.max_chain_size, flow)
  }
}

// `push` calls `deliver` with just the chains that it adds to `delivered()`.
pub fn collect_batch(
  edit joiner: Joiner,
  batch: Batch,
  now: MonotonicTime,
  edit chains: List<Chain>,
) {
  proved require identical(chains, joiner.deliveries.chains)

  claim identical(chains, joiner.deliveries.chains)

  // A function's claims can't say what its closure does, so the proof has to look inside each one
  // that's given `deliver`.
  proof {
    unfold Joiner.push
    unfold Joiner.expire
    unfold Joiner.add_all
    unfold Joiner.add
    unfold Joiner.add_burst
    unfold Joiner.close
    unfold Joiner.deliver_alone
    unfold OpenChains.close
    unfold OpenChains.close_due
    unfold OpenChains.close_while_due
    unfold Deliveries.lend
  }

  joiner.push(batch, now, (edit chain) => chains.push(chain))
}
