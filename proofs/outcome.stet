// A lemma about seats.

part of outcome

pub proof fn seats_have_names(vote: Outcome) {
  claim every name: Text {
    (wielder_of(vote, name) is none) == (seat_of(vote.allocation, name) is none)
  }
}
