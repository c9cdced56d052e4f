// What it means for votes to be in the order of the roll. Only proofs use this.

part of divisions

// Both are on the roll, and it names `first` before it ever names `second`.
spec fn precedes(first: Str, second: Str, roll: [Text]) -> Bool {
  opaque

  roll.find_where(name => name == first) is some(at)
    and roll.find_where(name => name == second) is some(later)
    and at < later
}

spec fn Division.follows_roll(self, roll: [Text]) -> Bool {
  opaque

  are_in_roll_order(@counted, roll) and every later, entry in @set_aside {
    every at in 0..later { precedes(@set_aside[at].member, entry.member, roll) }
  }
}

spec fn are_in_roll_order(ballots: [Ballot], roll: [Text]) -> Bool {
  opaque

  every later, ballot in ballots {
    every at in 0..later { precedes(ballots[at].member, ballot.member, roll) }
  }
}

spec fn lists_in_order(members: [Text], roll: [Text]) -> Bool {
  opaque

  every later, member in members {
    every at in 0..later { precedes(members[at], member, roll) }
  }
}

proof fn order_carries_over(ballots: [Ballot], members: [Text], roll: [Text]) {
  require are_in_roll_order(ballots, members), lists_in_order(members, roll)
  claim are_in_roll_order(ballots, roll)
}

proof fn roll_order_is_kept(division: Division, ballots: [Ballot], roll: [Text]) {
  require division.keeps_order_of(ballots), are_in_roll_order(ballots, roll)
  claim division.follows_roll(roll)
}
