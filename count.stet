// Counts the votes on one question, or sets them aside.

part of divisions

pub type Vote = aye | no

// A vote that a member recorded, and whether they were eligible to vote on that question.
pub data Ballot { member: Text, vote: Vote, is_eligible: Bool }

// On a lapsed question, the reason is always the lapse, even for an ineligible member's vote.
pub type Reason = question_lapsed | member_ineligible

// A recorded vote that wasn't counted.
pub data SetAside { question: Text, member: Text, vote: Vote, reason: Reason }

// The result of one question. Its votes are in the order of the roll.
pub type Division {
  pub readonly question: Text,
  pub readonly outcome: Outcome,
  // The dependencies whose conditions weren't met.
  pub readonly unmet: List<Dependency>,
  pub readonly ayes: Size,
  pub readonly noes: Size,
  pub readonly counted: List<Ballot>,
  pub readonly set_aside: List<SetAside>,
}
  claim @ayes + @noes == @counted.size
  claim @ayes == @counted.count(ballot => ballot.vote == :aye)
  claim @noes == @counted.count(ballot => ballot.vote == :no)
  // No member is counted twice, and an ineligible one isn't counted at all.
  claim @counted.all_distinct(ballot => ballot.member)
  claim every ballot in @counted { ballot.is_eligible }
  claim (@outcome == :lapsed) == (@unmet.size > 0)
  // Nothing is counted on a lapsed question.
  claim if @outcome == :lapsed { @counted.size == 0 }
  // It takes a majority to agree to a question.
  claim if @outcome == :agreed { @ayes > @noes }

fn Division.put(question: Question, ballots: [Ballot]) -> Division {
  proved require ballots.all_distinct(ballot => ballot.member)
  claim result.question == question.id and result.outcome != :lapsed
  claim (result.outcome == :agreed) == is_majority(question, result.ayes, result.noes)
  claim result.accounts_for(ballots), result.keeps_order_of(ballots)

  counted = ballots.filter(ballot => ballot.is_eligible)
  ayes = counted.count(ballot => ballot.vote == :aye)
  noes = counted.size - ayes
  refused = ballots.filter(ballot => not ballot.is_eligible)

  Division {
    question: question.id,
    outcome: if question.is_carried_by(ayes, noes) { :agreed } else { :rejected },
    unmet: [],
    ayes,
    noes,
    counted,
    set_aside: refused.map(ballot => ballot.set_aside(question.id, :member_ineligible)),
  }
}

fn Division.lapse(question: Str, take unmet: List<Dependency>, ballots: [Ballot]) -> Division {
  proved require unmet.size > 0
  claim result.question == question and result.unmet == unmet and result.accounts_for(ballots)
  claim result.keeps_order_of(ballots)

  set_aside = ballots.map(ballot => ballot.set_aside(question, :question_lapsed))
  Division { question, outcome: :lapsed, unmet, ayes: 0, noes: 0, counted: [], set_aside }
}

fn Ballot.set_aside(self, question: Str, reason: Reason) -> SetAside {
  SetAside { question, member: @member, vote: @vote, reason }
}

// Each ballot is either counted or set aside for the right reason, and nothing else is.
spec fn Division.accounts_for(self, ballots: [Ballot]) -> Bool {
  @counted.size + @set_aside.size == ballots.size
    and (every ballot in @counted { ballots.has(ballot) })
    and (every entry in @set_aside {
      any ballot in ballots { @sets_aside(ballot, entry) }
    })
    and every ballot in ballots {
      if @outcome != :lapsed and ballot.is_eligible {
        @counted.has(ballot)
      } else {
        any entry in @set_aside { @sets_aside(ballot, entry) }
      }
    }
}

// The ballot mustn't be counted, and this is its entry in the set-aside record.
spec fn Division.sets_aside(self, ballot: Ballot, entry: SetAside) -> Bool {
  opaque

  entry.question == @question
    and entry.member == ballot.member
    and entry.vote == ballot.vote
    and match entry.reason {
      :question_lapsed => @outcome == :lapsed
      :member_ineligible => @outcome != :lapsed and not ballot.is_eligible
    }
}

// The counted votes are in the same order as the ballots, and so are those that were set aside.
spec fn Division.keeps_order_of(self, ballots: [Ballot]) -> Bool {
  opaque

  refused = if @outcome == :lapsed {
    ballots
  } else {
    ballots.filter(ballot => not ballot.is_eligible)
  }

  (@outcome == :lapsed or @counted == ballots.filter(ballot => ballot.is_eligible))
    and @set_aside.size == refused.size
    and every at, entry in @set_aside { entry.member == refused[at].member }
}
