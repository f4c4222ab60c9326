// The lemmas that compare a result that has a chair, `vote`, with one that has none, `plain`.

part of proved

spec fn differ_in_blanks(
  club: Association,
  topic: Str,
  active: [Text],
  chair: Text?,
  plain: Outcome,
  vote: Outcome,
) -> Bool {
  is_tallied(club, plain)
    and is_tallied(club, vote)
    and vote.wielded.keys() == plain.wielded.keys()
    and identical(vote.allocation.routes, plain.allocation.routes)
    and vote.allocation.blanks.keys()
      == club.members.keys().filter(name => vote.allocation.blanks.has(name))
    and (every _, seat in vote.allocation.blanks { vote.wielded.keys().get(seat) == chair })
    and every name: Text {
      not plain.allocation.blanks.has(name)
        and vote.allocation.blanks.has(name) == appoints(club, topic, active, chair, name)
        and (vote.allocation.blanks.has(name)
          or vote.allocation.displaced.by_member.get(name)
            == plain.allocation.displaced.by_member.get(name))
    }
}

spec fn is_tallied(club: Association, vote: Outcome) -> Bool {
  names_positions(club.members, vote.allocation)
    and has_exact_totals(club.members, vote)
    and lists_stranded(club.members, vote)
}

spec fn is_given(vote: Outcome, name: Text) -> Bool {
  vote.allocation.blanks.has(name) and not vote.allocation.displaces(name)
}

proof fn limits_ignore_chair(
  club: Association,
  topic: Str,
  active: [Text],
  everyone: Limits,
  personal: Map<Text, Limits>,
  chair: Text?,
) {
  claim if club.resolve_within(topic, active, everyone, personal, chair) returns vote
      and club.resolve_within(topic, active, everyone, personal) returns plain {
    differ_in_blanks(club, topic, active, chair, plain, vote)
  }

  if club.resolve_within(topic, active, everyone, personal, chair) returns vote
      and club.resolve_within(topic, active, everyone, personal) returns plain {
    prove every name: Text { not plain.allocation.blanks.has(name) }
    prove every name: Text {
      vote.allocation.blanks.has(name) == appoints(club, topic, active, chair, name)
    }

    displacing.others_are_displaced_alike(
      club.members,
      topic,
      distinct(active),
      Policy { everyone, personal },
      plain.allocation,
      vote.allocation,
    )
  }
}

proof fn compare_chains(
  club: Association,
  topic: Str,
  active: [Text],
  chair: Text?,
  plain: Outcome,
  vote: Outcome,
  name: Text,
) {
  require differ_in_blanks(club, topic, active, chair, plain, vote)
  claim if vote.chain(name) returns chain {
    if vote.allocation.blanks.has(name) {
      if chain is some(names) { names.size == 2 and names[0] == name and names[1] == chair }
    } else {
      plain.chain(name) == chain
    }
  }

  if not vote.allocation.blanks.has(name)
      and not vote.allocation.displaces(name)
      and vote.chain(name) returns some(chain)
      and plain.chain(name) returns some(plain_chain) {
    routed_chain_is_unique(vote.allocation.routes, name, chain, plain_chain)
  }
}

proof fn compare_totals(
  club: Association,
  topic: Str,
  active: [Text],
  chair: Text?,
  plain: Outcome,
  vote: Outcome,
) {
  require differ_in_blanks(club, topic, active, chair, plain, vote)
  claim if vote.given_to_chair() returns minutes {
    minutes == club.members.keys()
        .filter(each => appoints(club, topic, active, chair, each) and not vote.stranded.has(each))
      and only_chair_gains(club, chair, minutes, plain.wielded, vote.wielded)
  }

  names = club.members.keys()
  given = names.filter(name => is_given(vote, name))
  filters_combine(vote, names)
  filter_same(
    names,
    name => is_given(vote, name),
    each => appoints(club, topic, active, chair, each) and not vote.stranded.has(each),
  )
  prove every at, name in vote.wielded.keys() {
    vote.wielded.values()[at]
      == plain.wielded.values()[at] + if name == chair { weight_of(club, given) } else { 0 }
  } by {
    gain_adds_up(club, plain, vote, at, name == chair, names.size)
  }
}

proof fn filters_combine(vote: Outcome, names: [Text]) {
  claim names
      .filter(name => vote.allocation.blanks.has(name))
      .filter(name => not vote.allocation.displaces(name))
    == names.filter(name => is_given(vote, name))
}

// What one wielder gains from the first `count` members.
proof fn gain_adds_up(
  club: Association,
  plain: Outcome,
  vote: Outcome,
  seat: Int,
  is_chair: Bool,
  count: Int,
) {
  require 0 <= count <= club.members.size
  require every name: Text {
    if is_given(vote, name) {
      seat_of(plain.allocation, name) is none
        and (seat_of(vote.allocation, name) == seat) == is_chair
    } else {
      seat_of(vote.allocation, name) == seat_of(plain.allocation, name)
    }
  }

  spec entries = club.members.entry_list()[..count]
  spec given = club.members.keys()[..count].filter(name => is_given(vote, name))
  claim weight_reaching(entries, vote.allocation, seat)
    == weight_reaching(entries, plain.allocation, seat)
      + if is_chair { weight_of(club, given) } else { 0 }

  decreases count

  if count > 0 { gain_adds_up(club, plain, vote, seat, is_chair, count - 1) }
}
