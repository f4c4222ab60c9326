// The lemmas that compare a result that has a chair, `vote`, with one that has none, `plain`.

part of proved

spec fn differ_in_blanks(
  club: Association,
  topic: Str,
  active: [Text],
  chair: Text?,
  plain: Outcome,
  vote: Outcome,
) -> Bool {
  is_tallied(club, plain)
    and is_tallied(club, vote)
    and vote.wielded.keys() == plain.wielded.keys()
    and identical(vote.routes, plain.routes)
    and vote.blanks.keys() == club.members.keys().filter(name => vote.blanks.has(name))
    and (every _, seat in vote.blanks { vote.wielded.keys().get(seat) == chair })
    and every name: Text {
      not plain.blanks.has(name)
        and vote.blanks.has(name) == appoints(club, topic, active, chair, name)
        and (vote.blanks.has(name) or vote.displacements.get(name) == plain.displacements.get(name))
    }
}

spec fn is_tallied(club: Association, vote: Outcome) -> Bool {
  entries = club.members.entry_list()
  (vote.displacements.is_empty() or vote.names == club.members.keys())
    and (every at, weight in vote.wielded.values() {
      weight == weight_reaching(entries, vote.routes, vote.blanks, vote.displacements, at)
    })
    and every name: Text {
      vote.stranded.has(name) == (club.members.has(name) and seat_in(vote, name) is none)
    }
}

spec fn seat_in(vote: Outcome, name: Text) -> Int? {
  seat_of(vote.routes, vote.blanks, vote.displacements, name)
}

spec fn is_given(vote: Outcome, name: Text) -> Bool {
  vote.blanks.has(name) and not vote.displacements.has(name)
}

proof fn limits_ignore_chair(
  club: Association,
  topic: Str,
  active: [Text],
  everyone: Limits,
  personal: Map<Text, Limits>,
  chair: Text?,
) {
  claim if club.resolve_within(topic, active, everyone, personal, chair) returns vote
      and club.resolve_within(topic, active, everyone, personal) returns plain {
    differ_in_blanks(club, topic, active, chair, plain, vote)
  }

  if club.resolve_within(topic, active, everyone, personal, chair) returns vote
      and club.resolve_within(topic, active, everyone, personal) returns plain {
    prove every name: Text { not plain.blanks.has(name) }
    prove is_tallied(club, plain)
    prove is_tallied(club, vote)
    prove every name: Text {
      vote.blanks.has(name) == appoints(club, topic, active, chair, name)
    }

    displacing.others_are_displaced_alike(
      club.members,
      topic,
      distinct(active),
      Policy { everyone, personal },
      plain,
      vote,
    )
  }
}

proof fn compare_chains(
  club: Association,
  topic: Str,
  active: [Text],
  chair: Text?,
  plain: Outcome,
  vote: Outcome,
  name: Text,
) {
  require differ_in_blanks(club, topic, active, chair, plain, vote)
  claim if vote.chain(name) returns chain {
    if vote.blanks.has(name) {
      if chain is some(names) { names.size == 2 and names[0] == name and names[1] == chair }
    } else {
      plain.chain(name) == chain
    }
  }

  if not vote.blanks.has(name)
      and not vote.displacements.has(name)
      and vote.chain(name) returns some(chain)
      and plain.chain(name) returns some(plain_chain) {
    routed_chain_is_unique(vote.routes, name, chain, plain_chain)
  }
}

proof fn compare_totals(
  club: Association,
  topic: Str,
  active: [Text],
  chair: Text?,
  plain: Outcome,
  vote: Outcome,
) {
  require differ_in_blanks(club, topic, active, chair, plain, vote)
  claim if vote.given_to_chair() returns minutes {
    minutes == club.members.keys()
        .filter(each => appoints(club, topic, active, chair, each) and not vote.stranded.has(each))
      and only_chair_gains(club, chair, minutes, plain.wielded, vote.wielded)
  }

  names = club.members.keys()
  given = names.filter(name => is_given(vote, name))
  filters_combine(vote, names)
  filter_same(
    names,
    name => is_given(vote, name),
    each => appoints(club, topic, active, chair, each) and not vote.stranded.has(each),
  )
  prove every at, name in vote.wielded.keys() {
    vote.wielded.values()[at]
      == plain.wielded.values()[at] + if name == chair { weight_of(club, given) } else { 0 }
  } by {
    gain_adds_up(club, plain, vote, at, name == chair, names.size)
  }
}

proof fn filters_combine(vote: Outcome, names: [Text]) {
  claim names.filter(name => vote.blanks.has(name)).filter(name => not vote.displacements.has(name))
    == names.filter(name => is_given(vote, name))
}

// What one wielder gains from the first `count` members.
proof fn gain_adds_up(
  club: Association,
  plain: Outcome,
  vote: Outcome,
  seat: Int,
  is_chair: Bool,
  count: Int,
) {
  require 0 <= count <= club.members.size
  require every name: Text {
    if is_given(vote, name) {
      seat_in(plain, name) is none and (seat_in(vote, name) == seat) == is_chair
    } else {
      seat_in(vote, name) == seat_in(plain, name)
    }
  }

  spec entries = club.members.entry_list()[..count]
  spec given = club.members.keys()[..count].filter(name => is_given(vote, name))
  claim weight_reaching(entries, vote.routes, vote.blanks, vote.displacements, seat)
    == weight_reaching(entries, plain.routes, plain.blanks, plain.displacements, seat)
      + if is_chair { weight_of(club, given) } else { 0 }

  decreases count

  if count > 0 { gain_adds_up(club, plain, vote, seat, is_chair, count - 1) }
}
