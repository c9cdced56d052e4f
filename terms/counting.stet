// What it means for a result to be a true count of its ballots. Only proofs use this.

part of divisions

// The counted votes of everyone but the chair that are on this side.
spec fn Division.floor_votes(self, sitting: Sitting, side: Vote) -> Int {
  @counted.count(ballot => sitting.chair != ballot.member and ballot.vote == side)
}

spec fn Division.has_quorum(self, sitting: Sitting) -> Bool {
  @floor_votes(sitting, :aye) + @floor_votes(sitting, :no) >= sitting.quorum
}

spec fn Division.needs_casting_vote(self, sitting: Sitting) -> Bool {
  @has_quorum(sitting) and @floor_votes(sitting, :aye) == @floor_votes(sitting, :no)
}

// It's agreed just if it's put and has its quorum and its majority, and the chair is counted only
// to break a tie.
spec fn Division.is_decided_by(self, question: Question, sitting: Sitting) -> Bool {
  (@outcome == :inquorate) == (@outcome.is_put and not @has_quorum(sitting))
    and (@outcome == :agreed)
      == (@outcome.is_put and @has_quorum(sitting) and is_majority(question, @ayes, @noes))
    and @has_casting_vote == (any ballot in @counted { sitting.chair == ballot.member })
    and if @has_casting_vote { @needs_casting_vote(sitting) }
}

// Whether this member's vote has to be counted, if they're eligible.
spec fn Division.admits(self, member: Text, sitting: Sitting) -> Bool {
  @outcome.is_put and (sitting.chair != member or @needs_casting_vote(sitting))
}

spec fn Division.is_true_reason(
  self,
  entry: SetAside,
  is_eligible: Bool,
  sitting: Sitting,
) -> Bool {
  match entry.reason {
    :question_lapsed => @outcome == :lapsed
    :question_held => @outcome == :held
    :member_ineligible => @outcome.is_put and not is_eligible
    :casting_vote_not_needed => @outcome.is_put
      and is_eligible
      and sitting.chair == entry.member
      and not @needs_casting_vote(sitting)
  }
}

spec fn Division.is_count_of(
  self,
  ballots: [Ballot],
  question: Question,
  sitting: Sitting,
) -> Bool {
  opaque

  @is_decided_by(question, sitting) and @accounts_for(ballots, sitting) and @keeps_order_of(ballots)
}

// Each ballot is either counted or set aside for the right reason, and nothing else is.
spec fn Division.accounts_for(self, ballots: [Ballot], sitting: Sitting) -> Bool {
  @counted.size + @set_aside.size == ballots.size
    and (every ballot in @counted { ballots.has(ballot) and @admits(ballot.member, sitting) })
    and (every entry in @set_aside {
      any ballot in ballots { @sets_aside(ballot, entry, sitting) }
    })
    and every ballot in ballots {
      if ballot.is_eligible and @admits(ballot.member, sitting) {
        @counted.has(ballot)
      } else {
        any entry in @set_aside { @sets_aside(ballot, entry, sitting) }
      }
    }
}

// The ballot mustn't be counted, and this is its entry in the set-aside record.
spec fn Division.sets_aside(self, ballot: Ballot, entry: SetAside, sitting: Sitting) -> Bool {
  opaque

  entry.question == @question
    and entry.member == ballot.member
    and entry.vote == ballot.vote
    and entry.cast_by == ballot.cast_by
    and @is_true_reason(entry, ballot.is_eligible, sitting)
}

// The counted votes are in the same order as the ballots, and so are those that were set aside.
spec fn Division.keeps_order_of(self, ballots: [Ballot]) -> Bool {
  opaque

  uncounted = ballots.filter(ballot => not @counted.has(ballot))

  @counted == ballots.filter(ballot => @counted.has(ballot))
    and @set_aside.size == uncounted.size
    and every at, entry in @set_aside { entry.member == uncounted[at].member }
}

// The counted votes are those from the floor, and at most the chair's besides.
proof fn floor_is_counted(ballots: [Ballot], sitting: Sitting, may_cast: Bool, counted: [Ballot]) {
  require counted == ballots.filter(ballot => ballot.is_counted(sitting, may_cast))

  spec floor = ballots.count(ballot => ballot.is_from_floor(sitting))
  spec floor_ayes = ballots.count(ballot => ballot.is_from_floor(sitting) and ballot.vote == :aye)

  claim counted.count(ballot => sitting.chair != ballot.member and ballot.vote == :aye)
    == floor_ayes
  claim counted.count(ballot => sitting.chair != ballot.member and ballot.vote == :no)
    == floor - floor_ayes
  claim counted.size == floor + counted.count(ballot => sitting.chair == ballot.member)
  claim (counted.size > floor) == any ballot in counted { sitting.chair == ballot.member }
}

// Splitting the ballots as `Division.put` does counts the chair just on a tie, and loses no vote.
proof fn count_follows_rules(
  division: Division,
  ballots: [Ballot],
  sitting: Sitting,
  may_cast: Bool,
) {
  spec floor = ballots.count(ballot => ballot.is_from_floor(sitting))
  spec floor_ayes = ballots.count(ballot => ballot.is_from_floor(sitting) and ballot.vote == :aye)
  spec uncounted = ballots.filter(ballot => not ballot.is_counted(sitting, may_cast))

  require division.outcome.is_put
  require may_cast == (floor >= sitting.quorum and floor_ayes == floor - floor_ayes)
  require division.counted == ballots.filter(ballot => ballot.is_counted(sitting, may_cast))
  require division.set_aside
    == uncounted.map(ballot => ballot.set_aside(division.question, ballot.why_uncounted()))

  claim division.has_quorum(sitting) == (floor >= sitting.quorum)
  claim division.needs_casting_vote(sitting) == may_cast
  claim (division.counted.size > floor)
    == any ballot in division.counted { sitting.chair == ballot.member }
  claim if division.counted.size > floor { may_cast }
  claim division.accounts_for(ballots, sitting), division.keeps_order_of(ballots)

  prove division.counted.size + uncounted.size == ballots.size
  prove division.set_aside.size == uncounted.size

  floor_is_counted(ballots, sitting, may_cast, division.counted)
  prove division.floor_votes(sitting, :aye) == floor_ayes
  prove division.floor_votes(sitting, :no) == floor - floor_ayes
  prove division.needs_casting_vote(sitting) == may_cast
  prove every ballot in ballots {
    division.counted.has(ballot) == ballot.is_counted(sitting, may_cast)
  }

  filter_same(
    ballots,
    ballot => division.counted.has(ballot),
    ballot => ballot.is_counted(sitting, may_cast),
  )
  filter_same(
    ballots,
    ballot => not division.counted.has(ballot),
    ballot => not ballot.is_counted(sitting, may_cast),
  )
  prove every at, ballot in uncounted {
    division.sets_aside(ballot, division.set_aside[at], sitting)
  }
}
