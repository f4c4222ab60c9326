// A lemma about an allocation without limits.

part of allocation

pub proof fn none_lacks_room(members: [MapEntry<Text, Member>], allocation: Allocation) {
  require allocation.displaced.by_member.is_empty()
  claim weight_without_room(members, allocation) == 0
}
