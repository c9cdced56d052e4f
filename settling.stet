// Goes through the paper in order, and holds, lapses or puts each question.

part of divisions

// Settles each question that has no final result in `earlier`, which is empty at the first sitting.
fn Paper.settle_remaining<E>(
  self,
  earlier: [Division],
  sitting: Sitting,
  vote_of: readonly fn(member: Str, question: Str) -> Vote? fails E,
  is_eligible: readonly fn(member: Str, question: Str) -> Bool fails E,
) -> Report fails E {
  proved require follows_paper(earlier, self)
  claim if succeeds {
    result.is_of(self) and keeps_finals(result.divisions, earlier)
  }

  claim if succeeds {
    every at, division in result.divisions {
      stands(earlier, at) or division.is_settled_at(@questions[at], sitting, vote_of, is_eligible)
    }
  }

  claim if fails failure {
    any at, question in @questions {
      not stands(earlier, at)
        and is_own_or_proxy_vote_failure(failure, question.id, sitting, vote_of, is_eligible)
    }
  }

  roll = sitting.roll
  members = Set.of(roll).into_list()
  prove lists_in_order(members, roll)
  ballots = List.filled_by(@questions.size, at => {
    if stands(earlier, at) {
      []
    } else {
      read_own_and_proxy_ballots(@questions[at].id, members, sitting, vote_of, is_eligible)
    }
  })

  prove every cast in ballots { are_in_roll_order(cast, roll) } by {
    order_carries_over(cast, members, roll)
  }

  prove every at, cast in ballots {
    stands(earlier, at)
      or ballots_match_records(cast, @questions[at].id, sitting, vote_of, is_eligible)
  }

  report = @settle_from_ballots(earlier, sitting, ballots)
  prove every at, division in report.divisions {
    if not stands(earlier, at) {
      division.is_settled_at(@questions[at], sitting, vote_of, is_eligible)
    }
  } by {
    records_are_kept(division, ballots[at], sitting, vote_of, is_eligible)
    roll_order_is_kept(division, ballots[at], roll)
  }

  proof holds_follow_open_results(report.divisions, self)
  proof lapses_reach_amendments(report.divisions, self)
  report
}

fn stands(earlier: [Division], at: Int) -> Bool {
  earlier.get(at) is some(division) and division.outcome.is_final
}

// Settles each question from the ballots at the same position, unless its earlier result stands.
fn Paper.settle_from_ballots(
  self,
  earlier: [Division],
  sitting: Sitting,
  ballots: [List<Ballot>],
) -> Report {
  require ballots.size == @questions.size
  proved require every cast in ballots { cast.all_distinct(ballot => ballot.member) }
  proved require follows_paper(earlier, self)
  claim result.divisions.size == @questions.size and follows_paper(result.divisions, self)
  claim keeps_finals(result.divisions, earlier)
  claim result.unfinished is none or result.unfinished == self
  claim every at, division in result.divisions {
    stands(earlier, at) or division.is_count_of(ballots[at], @questions[at], sitting)
  }

  var divisions = List<Division>(), outcomes = Map<Text, Outcome>(), open = OpenQuestions {}
  for at, question in @questions {
    invariant divisions.size == at and follows_paper(divisions, self)
    invariant keeps_finals(divisions, earlier)
    invariant every done in 0..at {
      stands(earlier, done) or divisions[done].is_count_of(ballots[done], @questions[done], sitting)
    }

    invariant every done in 0..at { outcomes.get(@questions[done].id) == divisions[done].outcome }
    invariant open.are_those_of(divisions, self)

    division = if stands(earlier, at) {
      proof final_result_still_follows(divisions, earlier, self)
      earlier[at]
    } else {
      @settle_next(divisions, outcomes, open, sitting, ballots[at])
    }

    outcomes[question.id] = division.outcome
    if not division.outcome.is_final { open.add(question, at) }
    divisions.push(division)
  }

  Report { divisions, unfinished: if open.by_id.is_empty() { none } else { self } }
}

// Holds, lapses or puts the question that comes after those that are `done`.
fn Paper.settle_next(
  self,
  done: [Division],
  outcomes: Map<Text, Outcome>,
  open: OpenQuestions,
  sitting: Sitting,
  ballots: [Ballot],
) -> Division {
  proved require done.size < @questions.size, follows_paper(done, self)
  proved require every at, division in done { outcomes.get(@questions[at].id) == division.outcome }
  proved require open.are_those_of(done, self), ballots.all_distinct(ballot => ballot.member)
  claim result.question == @questions[done.size].id and result.follows(done, self)
  claim result.is_count_of(ballots, @questions[done.size], sitting)

  question = @questions[done.size]
  conditions = @conditions[done.size]
  open_waits = open.open_waits_of(question.id, conditions)
  proof open_waits_are_found(open, done, self, open_waits)
  if not open_waits.is_empty() {
    return Division.not_put(question.id, ballots, held_for: open_waits.map(at => done[at].question))
  }

  unmet = unmet_dependencies(conditions, outcomes)
  prove unmet == unmet_after(conditions, done) by {
    filter_same(
      conditions,
      dependency => not dependency.put.allows(outcomes.get(dependency.on) else :lapsed),
      dependency => is_unmet(dependency, done),
    )
  }

  if unmet.is_empty() {
    Division.put(question, sitting, ballots)
  } else {
    Division.not_put(question.id, ballots, unmet: unmet)
  }
}

fn unmet_dependencies(conditions: [Dependency], outcomes: Map<Text, Outcome>) -> List<Dependency> {
  proved require every dependency in conditions { outcomes.has(dependency.on) }

  conditions.filter(dependency => not dependency.put.allows(outcomes[dependency.on]))
}
