// Settles the questions on a deferred-division ballot paper, in dependency order.

pub module

must be proved
must only panic explicitly

part paper
part conditions
part majority
part faults
part edges
part sitting
part roll
part records
part proxies
part count
part holds
part results
part report
part missed

// Settles every question on the paper, at a sitting with no quorum, chair or proxies.
//
// The roll has to name everyone who may have recorded a vote, whether or not they're eligible. A
// name that's on it twice is one member. Each lookup is asked at most once about a member and a
// question, and `vote_of` returns none if the member didn't vote. If a lookup fails, so does this.
pub fn Paper.settle<E>(
  self,
  roll: [Text],
  vote_of: readonly fn(member: Str, question: Str) -> Vote? fails E,
  is_eligible: readonly fn(member: Str, question: Str) -> Bool fails E,
) -> Report fails E {
  claim if succeeds { result.is_of(self) }
  claim if succeeds {
    every at, division in result.divisions {
      division.is_taken(@questions[at], Sitting.plain(roll), vote_of, is_eligible)
    }
  }

  // With no quorum, nothing is left open.
  claim if succeeds {
    every division in result.divisions { division.outcome.is_final }
  }

  claim if fails failure {
    any question in @questions {
      is_failure_on(failure, question.id, roll, vote_of, is_eligible)
    }
  }

  report = @settle_at(Sitting.plain(roll), vote_of, is_eligible)
  prove every division in report.divisions { division.outcome != :inquorate }
  proof holds_begin_with_inquorate(report.divisions, self, report.divisions.size)
  report
}

// Settles the paper by a sitting's rules. The lookups are used as they are by `settle`.
pub fn Paper.settle_at<E>(
  self,
  sitting: Sitting,
  vote_of: readonly fn(member: Str, question: Str) -> Vote? fails E,
  is_eligible: readonly fn(member: Str, question: Str) -> Bool fails E,
) -> Report fails E {
  claim if succeeds { result.is_of(self) }
  claim if succeeds {
    every at, division in result.divisions {
      division.is_taken(@questions[at], sitting, vote_of, is_eligible)
    }
  }

  claim if fails failure {
    any question in @questions {
      is_failure_at(failure, question.id, sitting, vote_of, is_eligible)
    }
  }

  @take_up([], sitting, vote_of, is_eligible)
}

// Returns a new report of the whole paper. Final results stand, and nothing about them is looked
// up. Open questions are taken afresh, from this sitting's votes alone.
pub fn Report.resume<E>(
  self,
  sitting: Sitting,
  vote_of: readonly fn(member: Str, question: Str) -> Vote? fails E,
  is_eligible: readonly fn(member: Str, question: Str) -> Bool fails E,
) -> Report fails E {
  claim if succeeds { result.divisions.size == @divisions.size }

  // It's a report of the same paper, by the same rules about holds and lapses.
  claim if succeeds {
    every paper: Paper {
      if @is_of(paper) { result.is_of(paper) }
    }
  }

  // A final result never changes, and an open one owes nothing to an earlier sitting's votes.
  claim if succeeds {
    every at, division in result.divisions {
      if @divisions[at].outcome.is_final {
        division == @divisions[at]
      } else {
        @unfinished is some(paper)
          and division.question == @divisions[at].question
          and division.is_taken(paper.questions[at], sitting, vote_of, is_eligible)
      }
    }
  }

  // Only a lookup about an open question can stop it.
  claim if fails failure {
    any division in @divisions {
      not division.outcome.is_final
        and is_failure_at(failure, division.question, sitting, vote_of, is_eligible)
    }
  }

  paper = @unfinished else return self
  paper.take_up(@divisions, sitting, vote_of, is_eligible)
}

// Takes each question that has no final result in `earlier`, which is empty at the first sitting.
fn Paper.take_up<E>(
  self,
  earlier: [Division],
  sitting: Sitting,
  vote_of: readonly fn(member: Str, question: Str) -> Vote? fails E,
  is_eligible: readonly fn(member: Str, question: Str) -> Bool fails E,
) -> Report fails E {
  proved require follows_paper(earlier, self)
  claim if succeeds {
    result.is_of(self) and keeps_finals(result.divisions, earlier)
  }

  claim if succeeds {
    every at, division in result.divisions {
      stands(earlier, at) or division.is_taken(@questions[at], sitting, vote_of, is_eligible)
    }
  }

  claim if fails failure {
    any at, question in @questions {
      not stands(earlier, at) and is_failure_at(failure, question.id, sitting, vote_of, is_eligible)
    }
  }

  roll = sitting.roll
  members = Set.of(roll).into_list()
  prove lists_in_order(members, roll)
  ballots = List.filled_by(@questions.size, at => {
    if stands(earlier, at) {
      []
    } else {
      collect_ballots(@questions[at].id, members, sitting, vote_of, is_eligible)
    }
  })

  prove every cast in ballots { are_in_roll_order(cast, roll) } by {
    order_carries_over(cast, members, roll)
  }

  prove every at, cast in ballots {
    stands(earlier, at) or are_recorded(cast, @questions[at].id, sitting, vote_of, is_eligible)
  }

  report = @divide(earlier, sitting, ballots)
  prove every at, division in report.divisions {
    if not stands(earlier, at) {
      division.is_taken(@questions[at], sitting, vote_of, is_eligible)
    }
  } by {
    records_are_kept(division, ballots[at], sitting, vote_of, is_eligible)
    roll_order_is_kept(division, ballots[at], roll)
  }

  proof holds_follow_open_results(report.divisions, self)
  proof lapses_reach_amendments(report.divisions, self)
  report
}

fn stands(earlier: [Division], at: Int) -> Bool {
  earlier.get(at) is some(division) and division.outcome.is_final
}

// Settles each question from the ballots at the same position, unless its earlier result stands.
fn Paper.divide(self, earlier: [Division], sitting: Sitting, ballots: [List<Ballot>]) -> Report {
  require ballots.size == @questions.size
  proved require every cast in ballots { cast.all_distinct(ballot => ballot.member) }
  proved require follows_paper(earlier, self)
  claim result.divisions.size == @questions.size and follows_paper(result.divisions, self)
  claim keeps_finals(result.divisions, earlier)
  claim result.unfinished is none or result.unfinished == self
  claim every at, division in result.divisions {
    stands(earlier, at) or division.is_count_of(ballots[at], @questions[at], sitting)
  }

  var divisions = List<Division>(), outcomes = Map<Text, Outcome>(), open = OpenQuestions {}
  for at, question in @questions {
    invariant divisions.size == at and follows_paper(divisions, self)
    invariant keeps_finals(divisions, earlier)
    invariant every done in 0..at {
      stands(earlier, done) or divisions[done].is_count_of(ballots[done], @questions[done], sitting)
    }

    invariant every done in 0..at { outcomes.get(@questions[done].id) == divisions[done].outcome }
    invariant open.are_those_of(divisions, self)

    division = if stands(earlier, at) {
      proof final_result_still_follows(divisions, earlier, self)
      earlier[at]
    } else {
      @divide_next(divisions, outcomes, open, sitting, ballots[at])
    }

    outcomes[question.id] = division.outcome
    if not division.outcome.is_final { open.add(question, at) }
    divisions.push(division)
  }

  Report { divisions, unfinished: if open.by_id.is_empty() { none } else { self } }
}

// Holds, lapses or puts the question that comes after those that are `done`.
fn Paper.divide_next(
  self,
  done: [Division],
  outcomes: Map<Text, Outcome>,
  open: OpenQuestions,
  sitting: Sitting,
  ballots: [Ballot],
) -> Division {
  proved require done.size < @questions.size, follows_paper(done, self)
  proved require every at, division in done { outcomes.get(@questions[at].id) == division.outcome }
  proved require open.are_those_of(done, self), ballots.all_distinct(ballot => ballot.member)
  claim result.question == @questions[done.size].id and result.follows(done, self)
  claim result.is_count_of(ballots, @questions[done.size], sitting)

  question = @questions[done.size]
  conditions = @conditions[done.size]
  awaited = open.awaited_by(question.id, conditions)
  proof awaited_are_open_waits(open, done, self, awaited)
  if not awaited.is_empty() {
    return Division.hold(question.id, awaited.map(at => done[at].question), ballots)
  }

  unmet = unmet_dependencies(conditions, outcomes)
  prove unmet == unmet_after(conditions, done) by {
    filter_same(
      conditions,
      dependency => not dependency.put.allows(outcomes.get(dependency.on) else :lapsed),
      dependency => is_unmet(dependency, done),
    )
  }

  if unmet.is_empty() {
    Division.put(question, sitting, ballots)
  } else {
    Division.lapse(question.id, unmet, ballots)
  }
}

fn unmet_dependencies(conditions: [Dependency], outcomes: Map<Text, Outcome>) -> List<Dependency> {
  proved require every dependency in conditions { outcomes.has(dependency.on) }

  conditions.filter(dependency => not dependency.put.allows(outcomes[dependency.on]))
}

// Returns a ballot for each member who voted on the question, or has a proxy vote on it.
fn collect_ballots<E>(
  question: Str,
  members: [Text],
  sitting: Sitting,
  vote_of: readonly fn(member: Str, question: Str) -> Vote? fails E,
  is_eligible: readonly fn(member: Str, question: Str) -> Bool fails E,
) -> List<Ballot> fails E {
  proved require members.all_distinct(member => member)
  proved require every member in members { sitting.roll.has(member) }
  proved require every member in sitting.roll { members.has(member) }
  claim if succeeds { result.all_distinct(ballot => ballot.member) }
  claim if succeeds { are_in_roll_order(result, members) }
  claim if succeeds {
    are_recorded(result, question, sitting, vote_of, is_eligible)
  }

  claim if fails failure {
    is_failure_at(failure, question, sitting, vote_of, is_eligible)
  }

  recorded = read_ballots(question, members, vote_of, is_eligible)
  if sitting.proxies.is_empty() { return recorded }
  with_proxy_votes(recorded, question, members, sitting, is_eligible)
}

// Returns a ballot for each member who voted on the question.
fn read_ballots<E>(
  question: Str,
  members: [Text],
  vote_of: readonly fn(member: Str, question: Str) -> Vote? fails E,
  is_eligible: readonly fn(member: Str, question: Str) -> Bool fails E,
) -> List<Ballot> fails E {
  proved require members.all_distinct(member => member)
  claim if succeeds { result.all_distinct(ballot => ballot.member) }
  claim if succeeds { are_in_roll_order(result, members) }
  claim if fails failure {
    is_failure_on(failure, question, members, vote_of, is_eligible)
  }

  claim if succeeds {
    every ballot in result {
      members.has(ballot.member)
        and ballot.cast_by is none
        and (vote_of(ballot.member, question) returns vote and vote == ballot.vote)
        and (is_eligible(ballot.member, question) returns answer and answer == ballot.is_eligible)
    }
  }

  claim if succeeds {
    every member in members {
      vote_of(member, question) returns vote
        and (vote is none or any ballot in result { ballot.member == member })
    }
  }

  var ballots = List<Ballot>()
  for at, member in members {
    invariant every done in members[..at] {
      vote_of(done, question) returns vote
        and (vote is none or any ballot in ballots { ballot.member == done })
    }

    invariant every ballot in ballots { members[..at].has(ballot.member) }

    vote = vote_of(member, question) else continue
    ballots.push(Ballot { member, vote, is_eligible: is_eligible(member, question) })
  }

  ballots
}
