// Keeps the displaced members' chains. Kept whole, those of a line of n members would take about n²
// steps. But a member mostly hands each weight to the same proxy as the last, so this only notes
// when that changes.

must not panic

import ./network { has_no_repeats, member_limit }

pub type ChainStore {
  // The chains are numbered in the order that they were added.
  spans: List<Span>,
  // For each member, the changes in whom they hand weight to.
  handovers: List<List<Handover>>,
  pub readonly chains: ProofOnly<List<List<Size>>>,
}
  claim every own in @handovers { are_in_order(own, @spans.size) }
  claim @chains.size == @spans.size
    and every number, chain in @chains { is_kept(@handovers, number, @spans[number], chain) }

data Span { start: Size, size: Size }

// On the chain with this number, and on later ones until their next handover, a member is followed
// by this proxy.
// Some inputs need one for every step, so it's kept small.
data Handover { since: u32, proxy: u32 }

pub fn ChainStore.new(member_count: Size) -> ChainStore {
  claim result.member_count() == member_count and result.chains.size == 0

  ChainStore { spans: [], handovers: List.filled(member_count, []), chains: proof_only([]) }
}

// Returns the chain's number.
pub fn ChainStore.add(edit self, chain: [Size]) -> Size {
  proved require chain.size > 0 and has_no_repeats(chain)
  proved require every member in chain { member < @member_count() }
  proved require @member_count() < member_limit and @chains.size < member_limit
  claim @chains == old @chains + [chain] and result == old @chains.size
  claim @member_count() == (old self).member_count()

  number = @spans.size
  for step in 1..chain.size {
    // Each step so far is noted.
    invariant every done in 1..step { hands_to(@handovers[chain[done - 1]], number, chain[done]) }

    // No earlier chain has changed.
    invariant every member, own in @handovers { keeps_past((old @handovers)[member], own, number) }
    invariant every later in step - 1..chain.size { are_in_order(@handovers[chain[later]], number) }

    hand_over(edit @handovers[chain[step - 1]], u32(number), u32(chain[step]))
  }

  @spans.push(Span { start: chain[0], size: chain.size })
  @chains = proof_only(@chains + [chain])
  number
}

fn hand_over(edit own: List<Handover>, number: u32, proxy: u32) {
  proved require are_in_order(own, number)
  claim are_in_order(own, number + 1) and hands_to(own, number, proxy)
  claim keeps_past(old own, own, number)

  if own.last()?.proxy != proxy { own.push(Handover { since: number, proxy }) }
}

pub fn ChainStore.write_out(self, number: Size) -> List<Size> {
  proved require number < @chains.size
  claim result == @chains[number]

  var chain: List<Size> = [@spans[number].start]
  for step in 1..@spans[number].size {
    invariant chain == @chains[number][..step]

    own = @handovers[chain[step - 1]]
    chain.push(own[own.partition_point(handover => handover.since <= number) - 1].proxy)
  }

  chain
}

pub spec fn ChainStore.member_count(self) -> Int { @handovers.size }

spec fn are_in_order(own: [Handover], chain_count: Int) -> Bool {
  every at, handover in own {
    handover.since < chain_count and every earlier in 0..at { own[earlier].since < handover.since }
  }
}

spec fn is_kept(handovers: [List<Handover>], number: Int, span: Span, chain: [Size]) -> Bool {
  chain.size == span.size and chain.first() == span.start and every step in 1..chain.size {
    chain[step - 1] < handovers.size and hands_to(handovers[chain[step - 1]], number, chain[step])
  }
}

// The handover that's in force on this chain is to this proxy.
spec fn hands_to(own: [Handover], number: Int, proxy: Size) -> Bool {
  any at, handover in own {
    handover.since <= number
      and handover.proxy == proxy
      and (at + 1 == own.size or number < own[at + 1].since)
  }
}

// Any new handovers are for the chain with this number.
spec fn keeps_past(before: [Handover], after: [Handover], number: Int) -> Bool {
  before.size <= after.size and every at, handover in after {
    if at < before.size { handover == before[at] } else { handover.since == number }
  }
}
