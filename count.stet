// Counts the votes on one question, or sets them aside.

part of divisions

// On a lapsed or held question, the reason is always the lapse or the hold, even for an ineligible
// member's vote. An ineligible chair's vote is set aside like any other ineligible member's.
pub type Reason = question_lapsed | member_ineligible | question_held | casting_vote_not_needed

// A vote that wasn't counted. If it's a proxy vote, `cast_by` is the holder who recorded it.
pub data SetAside {
  question: Text,
  member: Text,
  vote: Vote,
  reason: Reason,
  cast_by: Text? = none,
}

// The result of one question. Its votes are in the order of the roll.
pub type Division {
  pub readonly question: Text,
  pub readonly outcome: Outcome,
  // If it lapsed, the dependencies whose conditions weren't met.
  pub readonly unmet: List<Dependency>,
  // If it's held, the open questions that it directly waits for, in the report's order.
  pub readonly held_for: List<Text>,
  pub readonly ayes: Size,
  pub readonly noes: Size,
  // Whether the chair's vote is among those that were counted.
  pub readonly has_casting_vote: Bool,
  pub readonly counted: List<Ballot>,
  pub readonly set_aside: List<SetAside>,
}
  claim @ayes + @noes == @counted.size
  claim @ayes == @counted.count(ballot => ballot.vote == :aye)
  claim @noes == @counted.count(ballot => ballot.vote == :no)
  // No member is counted twice, and an ineligible one isn't counted at all.
  claim @counted.all_distinct(ballot => ballot.member)
  claim every ballot in @counted { ballot.is_eligible }
  claim (@outcome == :lapsed) == (@unmet.size > 0)
  claim (@outcome == :held) == (@held_for.size > 0)
  // Nothing is counted on a lapsed or held question.
  claim if not @outcome.is_put { @counted.size == 0 }
  // It takes a majority to agree to a question.
  claim if @outcome == :agreed { @ayes > @noes }

fn Division.put(question: Question, sitting: Sitting, ballots: [Ballot]) -> Division {
  proved require ballots.all_distinct(ballot => ballot.member)
  claim result.question == question.id and result.outcome.is_put
  claim result.is_decided_by(question, sitting)
  claim result.accounts_for(ballots, sitting), result.keeps_order_of(ballots)

  // The floor is everyone but the chair.
  floor = ballots.count(ballot => ballot.is_from_floor(sitting))
  floor_ayes = ballots.count(ballot => ballot.is_from_floor(sitting) and ballot.vote == :aye)
  has_quorum = floor >= sitting.quorum
  may_cast = has_quorum and floor_ayes == floor - floor_ayes

  counted = ballots.filter(ballot => ballot.is_counted(sitting, may_cast))
  ayes = counted.count(ballot => ballot.vote == :aye)
  noes = counted.size - ayes
  uncounted = ballots.filter(ballot => not ballot.is_counted(sitting, may_cast))
  proof floor_is_counted(ballots, sitting, may_cast, counted)

  division = Division {
    question: question.id,
    outcome: if not has_quorum {
      :inquorate
    } else if question.is_carried_by(ayes, noes) {
      :agreed
    } else {
      :rejected
    },
    unmet: [],
    held_for: [],
    ayes,
    noes,
    has_casting_vote: counted.size > floor,
    counted,
    set_aside: uncounted.map(
      ballot => ballot.set_aside(
        question.id,
        if ballot.is_eligible { :casting_vote_not_needed } else { :member_ineligible },
      )
    ),
  }

  prove division.floor_votes(sitting, :aye) == floor_ayes
  prove division.floor_votes(sitting, :no) == floor - floor_ayes
  prove division.needs_casting_vote(sitting) == may_cast
  prove every ballot in ballots {
    division.counted.has(ballot) == ballot.is_counted(sitting, may_cast)
  }

  proof filter_same(
    ballots,
    ballot => division.counted.has(ballot),
    ballot => ballot.is_counted(sitting, may_cast),
  )
  proof filter_same(
    ballots,
    ballot => not division.counted.has(ballot),
    ballot => not ballot.is_counted(sitting, may_cast),
  )
  prove every at, ballot in uncounted {
    division.sets_aside(ballot, division.set_aside[at], sitting)
  }

  division
}

// The result of a question that's either held for some open ones, or lapses for unmet dependencies.
fn Division.not_put(
  question: Str,
  ballots: [Ballot],
  take held_for: List<Text> = [],
  take unmet: List<Dependency> = [],
) -> Division {
  proved require held_for.is_empty() != unmet.is_empty()
  claim result.question == question and result.held_for == held_for and result.unmet == unmet
  claim not result.has_casting_vote
  claim every sitting: Sitting { result.accounts_for(ballots, sitting) }
  claim result.keeps_order_of(ballots)

  is_held = not held_for.is_empty()
  reason: Reason = if is_held { :question_held } else { :question_lapsed }
  set_aside = ballots.map(ballot => ballot.set_aside(question, reason))
  Division {
    question,
    outcome: if is_held { :held } else { :lapsed },
    unmet,
    held_for,
    ayes: 0,
    noes: 0,
    has_casting_vote: false,
    counted: [],
    set_aside,
  }
}

fn Ballot.is_from_floor(self, sitting: Sitting) -> Bool {
  @is_eligible and not sitting.is_chair(@member)
}

fn Ballot.is_counted(self, sitting: Sitting, may_cast: Bool) -> Bool {
  @is_eligible and (may_cast or not sitting.is_chair(@member))
}

fn Ballot.set_aside(self, question: Str, reason: Reason) -> SetAside {
  SetAside { question, member: @member, vote: @vote, reason, cast_by: @cast_by }
}

// The counted votes of everyone but the chair that are on this side.
spec fn Division.floor_votes(self, sitting: Sitting, side: Vote) -> Int {
  @counted.count(ballot => sitting.chair != ballot.member and ballot.vote == side)
}

spec fn Division.has_quorum(self, sitting: Sitting) -> Bool {
  @floor_votes(sitting, :aye) + @floor_votes(sitting, :no) >= sitting.quorum
}

spec fn Division.needs_casting_vote(self, sitting: Sitting) -> Bool {
  @has_quorum(sitting) and @floor_votes(sitting, :aye) == @floor_votes(sitting, :no)
}

// It's agreed just if it's put and has its quorum and its majority, and the chair is counted only
// to break a tie.
spec fn Division.is_decided_by(self, question: Question, sitting: Sitting) -> Bool {
  (@outcome == :inquorate) == (@outcome.is_put and not @has_quorum(sitting))
    and (@outcome == :agreed)
      == (@outcome.is_put and @has_quorum(sitting) and is_majority(question, @ayes, @noes))
    and @has_casting_vote == (any ballot in @counted { sitting.chair == ballot.member })
    and if @has_casting_vote { @needs_casting_vote(sitting) }
}

// Whether this member's vote has to be counted, if they're eligible.
spec fn Division.admits(self, member: Text, sitting: Sitting) -> Bool {
  @outcome.is_put and (sitting.chair != member or @needs_casting_vote(sitting))
}

spec fn Division.is_true_reason(
  self,
  entry: SetAside,
  is_eligible: Bool,
  sitting: Sitting,
) -> Bool {
  match entry.reason {
    :question_lapsed => @outcome == :lapsed
    :question_held => @outcome == :held
    :member_ineligible => @outcome.is_put and not is_eligible
    :casting_vote_not_needed => @outcome.is_put
      and is_eligible
      and sitting.chair == entry.member
      and not @needs_casting_vote(sitting)
  }
}

spec fn Division.is_count_of(
  self,
  ballots: [Ballot],
  question: Question,
  sitting: Sitting,
) -> Bool {
  opaque

  @is_decided_by(question, sitting) and @accounts_for(ballots, sitting) and @keeps_order_of(ballots)
}

// Each ballot is either counted or set aside for the right reason, and nothing else is.
spec fn Division.accounts_for(self, ballots: [Ballot], sitting: Sitting) -> Bool {
  @counted.size + @set_aside.size == ballots.size
    and (every ballot in @counted { ballots.has(ballot) and @admits(ballot.member, sitting) })
    and (every entry in @set_aside {
      any ballot in ballots { @sets_aside(ballot, entry, sitting) }
    })
    and every ballot in ballots {
      if ballot.is_eligible and @admits(ballot.member, sitting) {
        @counted.has(ballot)
      } else {
        any entry in @set_aside { @sets_aside(ballot, entry, sitting) }
      }
    }
}

// The ballot mustn't be counted, and this is its entry in the set-aside record.
spec fn Division.sets_aside(self, ballot: Ballot, entry: SetAside, sitting: Sitting) -> Bool {
  opaque

  entry.question == @question
    and entry.member == ballot.member
    and entry.vote == ballot.vote
    and entry.cast_by == ballot.cast_by
    and @is_true_reason(entry, ballot.is_eligible, sitting)
}

// The counted votes are in the same order as the ballots, and so are those that were set aside.
spec fn Division.keeps_order_of(self, ballots: [Ballot]) -> Bool {
  opaque

  uncounted = ballots.filter(ballot => not @counted.has(ballot))

  @counted == ballots.filter(ballot => @counted.has(ballot))
    and @set_aside.size == uncounted.size
    and every at, entry in @set_aside { entry.member == uncounted[at].member }
}

// The counted votes are those from the floor, and at most the chair's besides.
proof fn floor_is_counted(ballots: [Ballot], sitting: Sitting, may_cast: Bool, counted: [Ballot]) {
  require counted == ballots.filter(ballot => ballot.is_counted(sitting, may_cast))

  spec floor = ballots.count(ballot => ballot.is_from_floor(sitting))
  spec floor_ayes = ballots.count(ballot => ballot.is_from_floor(sitting) and ballot.vote == :aye)

  claim counted.count(ballot => sitting.chair != ballot.member and ballot.vote == :aye)
    == floor_ayes
  claim counted.count(ballot => sitting.chair != ballot.member and ballot.vote == :no)
    == floor - floor_ayes
  claim counted.size == floor + counted.count(ballot => sitting.chair == ballot.member)
  claim (counted.size > floor) == any ballot in counted { sitting.chair == ballot.member }
}
