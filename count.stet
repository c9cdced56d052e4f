// Counts the votes on one question, or sets them aside.

part of divisions

// On a lapsed or held question, the reason is always the lapse or the hold, even for an ineligible
// member's vote. An ineligible chair's vote is set aside like any other ineligible member's.
pub type Reason = question_lapsed | member_ineligible | question_held | casting_vote_not_needed

// A vote that wasn't counted. If it's a proxy vote, `cast_by` is the holder who recorded it.
pub data SetAside {
  question: Text,
  member: Text,
  vote: Vote,
  reason: Reason,
  cast_by: Text? = none,
}

// The result of one question. Its votes are in the order of the roll.
pub type Division {
  pub readonly question: Text,
  pub readonly outcome: Outcome,
  // If it lapsed, the dependencies whose conditions weren't met.
  pub readonly unmet: List<Dependency>,
  // If it's held, the open questions that it directly waits for, in the report's order.
  pub readonly held_for: List<Text>,
  pub readonly ayes: Size,
  pub readonly noes: Size,
  // Whether the chair's vote is among those that were counted.
  pub readonly has_casting_vote: Bool,
  pub readonly counted: List<Ballot>,
  pub readonly set_aside: List<SetAside>,
}
  claim @ayes + @noes == @counted.size
  claim @ayes == @counted.count(ballot => ballot.vote == :aye)
  claim @noes == @counted.count(ballot => ballot.vote == :no)
  // No member is counted twice, and an ineligible one isn't counted at all.
  claim @counted.all_distinct(ballot => ballot.member)
  claim every ballot in @counted { ballot.is_eligible }
  claim (@outcome == :lapsed) == (@unmet.size > 0)
  claim (@outcome == :held) == (@held_for.size > 0)
  // Nothing is counted on a lapsed or held question.
  claim if not @outcome.is_put { @counted.size == 0 }
  // It takes a majority to agree to a question.
  claim if @outcome == :agreed { @ayes > @noes }

fn Division.put(question: Question, sitting: Sitting, ballots: [Ballot]) -> Division {
  proved require ballots.all_distinct(ballot => ballot.member)
  claim result.question == question.id and result.outcome.is_put
  claim result.is_decided_by(question, sitting)
  claim result.accounts_for(ballots, sitting), result.keeps_order_of(ballots)

  // The floor is everyone but the chair.
  floor = ballots.count(ballot => ballot.is_from_floor(sitting))
  floor_ayes = ballots.count(ballot => ballot.is_from_floor(sitting) and ballot.vote == :aye)
  has_quorum = floor >= sitting.quorum
  may_cast = has_quorum and floor_ayes == floor - floor_ayes

  counted = ballots.filter(ballot => ballot.is_counted(sitting, may_cast))
  ayes = counted.count(ballot => ballot.vote == :aye)
  noes = counted.size - ayes
  uncounted = ballots.filter(ballot => not ballot.is_counted(sitting, may_cast))

  division = Division {
    question: question.id,
    outcome: if not has_quorum {
      :inquorate
    } else if question.is_carried_by(ayes, noes) {
      :agreed
    } else {
      :rejected
    },
    unmet: [],
    held_for: [],
    ayes,
    noes,
    has_casting_vote: counted.size > floor,
    counted,
    set_aside: uncounted.map(ballot => ballot.set_aside(question.id, ballot.why_uncounted())),
  }

  proof count_follows_rules(division, ballots, sitting, may_cast)
  division
}

// The result of a question that's either held for some open ones, or lapses for unmet dependencies.
fn Division.not_put(
  question: Str,
  ballots: [Ballot],
  take held_for: List<Text> = [],
  take unmet: List<Dependency> = [],
) -> Division {
  proved require held_for.is_empty() != unmet.is_empty()
  claim result.question == question and result.held_for == held_for and result.unmet == unmet
  claim not result.has_casting_vote
  claim every sitting: Sitting { result.accounts_for(ballots, sitting) }
  claim result.keeps_order_of(ballots)

  is_held = not held_for.is_empty()
  reason: Reason = if is_held { :question_held } else { :question_lapsed }
  set_aside = ballots.map(ballot => ballot.set_aside(question, reason))
  Division {
    question,
    outcome: if is_held { :held } else { :lapsed },
    unmet,
    held_for,
    ayes: 0,
    noes: 0,
    has_casting_vote: false,
    counted: [],
    set_aside,
  }
}

fn Ballot.is_from_floor(self, sitting: Sitting) -> Bool {
  @is_eligible and not sitting.is_chair(@member)
}

fn Ballot.is_counted(self, sitting: Sitting, may_cast: Bool) -> Bool {
  @is_eligible and (may_cast or not sitting.is_chair(@member))
}

// On a question that's put, the only eligible member who isn't counted is the chair.
fn Ballot.why_uncounted(self) -> Reason {
  if @is_eligible { :casting_vote_not_needed } else { :member_ineligible }
}

fn Ballot.set_aside(self, question: Str, reason: Reason) -> SetAside {
  SetAside { question, member: @member, vote: @vote, reason, cast_by: @cast_by }
}
