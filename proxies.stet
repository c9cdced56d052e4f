// Casts each holder's vote for the members whose proxies they hold.

part of divisions

// Returns the ballots that were recorded on a question, with each proxy vote at its member's place.
// A member who recorded a vote keeps it, and no proxy vote is cast for them.
fn with_proxy_votes<E>(
  recorded: [Ballot],
  question: Str,
  members: [Text],
  sitting: Sitting,
  is_eligible: readonly fn(member: Str, question: Str) -> Bool fails E,
) -> List<Ballot> fails E {
  // A proxy vote is never added to these, so it can't be passed on.
  by_member = Map.of(recorded, ballot => (ballot.member, ballot))

  var ballots = List<Ballot>()
  for member in members {
    if by_member.get(member) is some(own) {
      ballots.push(own)
    } else if sitting.proxies.get(member) is some(holder)
        and by_member.get(holder) is some(holders)
        and holders.is_eligible {
      ballots.push(Ballot {
        member,
        vote: holders.vote,
        is_eligible: is_eligible(member, question),
        cast_by: holder,
      })
    }
  }

  ballots
}
