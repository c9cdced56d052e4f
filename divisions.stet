// Settles the questions on a deferred-division ballot paper, in dependency order.

pub module

must be proved
must only panic explicitly

part paper, count

// The result of each question on a paper, in the order that they were settled.
pub type Report { pub readonly divisions: List<Division> }

// Settles every question on the paper.
//
// The roll has to name everyone who may have recorded a vote, whether or not they're eligible. A
// name that's on it twice is one member. Each lookup is asked at most once about a member and a
// question, and `vote_of` returns none if the member didn't vote. If a lookup fails, so does this.
pub fn Paper.settle<E>(
  self,
  roll: [Text],
  vote_of: readonly fn(member: Str, question: Str) -> Vote? fails E,
  is_eligible: readonly fn(member: Str, question: Str) -> Bool fails E,
) -> Report fails E {
  members = Set.of(roll).into_list()
  var divisions = List<Division>()
  for question in @questions {
    ballots = read_ballots(question.id, members, vote_of, is_eligible)
    divisions.push(Division.put(question.id, ballots))
  }

  Report { divisions }
}

fn read_ballots<E>(
  question: Str,
  members: [Text],
  vote_of: readonly fn(member: Str, question: Str) -> Vote? fails E,
  is_eligible: readonly fn(member: Str, question: Str) -> Bool fails E,
) -> List<Ballot> fails E {
  proved require members.all_distinct(member => member)
  claim if succeeds { result.all_distinct(ballot => ballot.member) }

  var ballots = List<Ballot>()
  for at, member in members {
    invariant ballots.all_distinct(ballot => ballot.member)
    invariant every ballot in ballots { members[..at].has(ballot.member) }

    vote = vote_of(member, question) else continue
    ballots.push(Ballot { member, vote, is_eligible: is_eligible(member, question) })
  }

  ballots
}

// Returns the result of a question, or none if it wasn't on the paper.
pub fn Report.get(self, question: Str) -> read Division? {
  @divisions.first_where(division => division.question == question)
}
