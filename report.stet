// What the clerk's office publishes.

part of divisions

// The result of each question on a paper, in the order that they were settled.
pub type Report {
  pub readonly divisions: List<Division>,
  // The whole paper, for resuming, if any question is open. A finished report is just its results.
  pub readonly unfinished: Paper?,
}
  claim @divisions.all_distinct(division => division.question)
  claim (@unfinished is none) == every division in @divisions { division.outcome.is_final }
  claim if @unfinished is some(paper) {
    @divisions.size == paper.questions.size and follows_paper(@divisions, paper)
  }

// A question that was put was rejected if it's neither agreed nor inquorate.
pub data Total {
  question: Text,
  ayes: Size,
  noes: Size,
  is_agreed: Bool,
  is_inquorate: Bool = false,
  // Whether the ayes or the noes include the chair's vote.
  has_casting_vote: Bool = false,
}

// A question that wasn't put, and the dependencies whose conditions weren't met.
pub data Lapse { question: Text, unmet: List<Dependency> }

// A question that can't be put yet, and the open ones that it directly waits for.
pub data Hold { question: Text, held_for: List<Text> }

// Returns the result of a question, or none if it wasn't on the paper.
pub fn Report.get(self, question: Str) -> read Division? {
  // Each question is found by its exact id, whether or not it lapsed, and nothing else is.
  claim every division in @divisions { (division.question == question) == (result == division) }
  claim (result is none) == every division in @divisions { division.question != question }

  @divisions.first_where(division => division.question == question)
}

// Returns the totals of the questions that were put. A lapsed or held question has none.
pub fn Report.totals(self) -> List<Total> {
  spec put = @divisions.filter(division => division.outcome.is_put)

  claim result.size == put.size and every at, total in result {
    total.question == put[at].question
      and total.ayes == put[at].ayes
      and total.noes == put[at].noes
      and total.is_agreed == (put[at].outcome == :agreed)
      and total.is_inquorate == (put[at].outcome == :inquorate)
      and total.has_casting_vote == put[at].has_casting_vote
  }

  // Here and below, a `filter` would copy each division with all its votes.
  @divisions.filter_map(division => {
    if not division.outcome.is_put { return none }
    Total {
      question: division.question,
      ayes: division.ayes,
      noes: division.noes,
      is_agreed: division.outcome == :agreed,
      is_inquorate: division.outcome == :inquorate,
      has_casting_vote: division.has_casting_vote,
    }
  })
}

pub fn Report.lapsed(self) -> List<Lapse> {
  spec lapsed = @divisions.filter(division => division.outcome == :lapsed)

  claim result.size == lapsed.size and every at, lapse in result {
    lapse.question == lapsed[at].question and lapse.unmet == lapsed[at].unmet
  }

  @divisions.filter_map(division => {
    if division.outcome != :lapsed { return none }
    Lapse { question: division.question, unmet: division.unmet }
  })
}

pub fn Report.held(self) -> List<Hold> {
  spec held = @divisions.filter(division => division.outcome == :held)

  claim result.size == held.size and every at, hold in result {
    hold.question == held[at].question and hold.held_for == held[at].held_for
  }

  @divisions.filter_map(division => {
    if division.outcome != :held { return none }
    Hold { question: division.question, held_for: division.held_for }
  })
}

// Returns every vote that wasn't counted, by question and then in the order of the roll.
pub fn Report.set_aside(self) -> List<SetAside> {
  claim result.size == @divisions.sum(division => division.set_aside.size)
  claim result == @divisions.flat_map(division => division.set_aside)
  claim every vote: SetAside {
    result.has(vote) == @divisions.any(division => division.set_aside.has(vote))
  }

  @divisions.flat_map(division => division.set_aside)
}
