// Settles the questions on a deferred-division ballot paper, in dependency order.

pub module

must be proved
must only panic explicitly

part paper, conditions, majority, faults, edges, sitting, roll, records, count, holds, report

// Settles every question on the paper, at a sitting with no quorum and no chair.
//
// The roll has to name everyone who may have recorded a vote, whether or not they're eligible. A
// name that's on it twice is one member. Each lookup is asked at most once about a member and a
// question, and `vote_of` returns none if the member didn't vote. If a lookup fails, so does this.
pub fn Paper.settle<E>(
  self,
  roll: [Text],
  vote_of: readonly fn(member: Str, question: Str) -> Vote? fails E,
  is_eligible: readonly fn(member: Str, question: Str) -> Bool fails E,
) -> Report fails E {
  claim if succeeds { result.divisions.size == @questions.size }
  claim if succeeds { follows_paper(result.divisions, self) }
  claim if succeeds { amendments_fall_with_parents(result.divisions, @questions) }
  claim if succeeds { names_unmet(result.divisions, @conditions) }
  claim if succeeds {
    every division in result.divisions { division.follows_roll(roll) }
  }

  claim if succeeds {
    every division in result.divisions {
      division.matches_records(Sitting.plain(roll), vote_of, is_eligible)
    }
  }

  @settle_at(Sitting.plain(roll), vote_of, is_eligible)
}

// Settles the paper by a sitting's rules. The lookups are used as they are by `settle`.
pub fn Paper.settle_at<E>(
  self,
  sitting: Sitting,
  vote_of: readonly fn(member: Str, question: Str) -> Vote? fails E,
  is_eligible: readonly fn(member: Str, question: Str) -> Bool fails E,
) -> Report fails E {
  // Each question gets one result, in the paper's order, and lapses just when it's moot.
  claim if succeeds { result.divisions.size == @questions.size }
  claim if succeeds { follows_paper(result.divisions, self) }

  // An amendment is settled before its parent, and never outlives it.
  claim if succeeds { amendments_fall_with_parents(result.divisions, @questions) }

  // A lapse names each dependency that wasn't met, and no other.
  claim if succeeds { names_unmet(result.divisions, @conditions) }

  // A question's votes are in the order of the roll, so no member is listed twice.
  claim if succeeds {
    every division in result.divisions { division.follows_roll(sitting.roll) }
  }

  // Each recorded vote is counted or set aside, as the rules say, and nothing else is.
  claim if succeeds {
    every division in result.divisions { division.matches_records(sitting, vote_of, is_eligible) }
  }

  @take_up([], sitting, vote_of, is_eligible)
}

// Returns a new report of the whole paper. Final results stand, and nothing about them is looked
// up. Open questions are taken afresh, from this sitting's votes alone.
pub fn Report.resume<E>(
  self,
  sitting: Sitting,
  vote_of: readonly fn(member: Str, question: Str) -> Vote? fails E,
  is_eligible: readonly fn(member: Str, question: Str) -> Bool fails E,
) -> Report fails E {
  paper = @unfinished else return self
  paper.take_up(@divisions, sitting, vote_of, is_eligible)
}

// Takes each question that has no final result in `earlier`, which is empty at the first sitting.
fn Paper.take_up<E>(
  self,
  earlier: [Division],
  sitting: Sitting,
  vote_of: readonly fn(member: Str, question: Str) -> Vote? fails E,
  is_eligible: readonly fn(member: Str, question: Str) -> Bool fails E,
) -> Report fails E {
  roll = sitting.roll
  members = Set.of(roll).into_list()
  prove lists_in_order(members, roll)
  ballots = List.filled_by(@questions.size, at => {
    if stands(earlier, at) {
      []
    } else {
      read_ballots(@questions[at].id, members, vote_of, is_eligible)
    }
  })

  prove every cast in ballots { are_in_roll_order(cast, roll) } by {
    order_carries_over(cast, members, roll)
  }

  prove every at, cast in ballots {
    are_recorded(cast, @questions[at].id, roll, vote_of, is_eligible)
  }

  report = @divide(earlier, sitting, ballots)
  prove every at, division in report.divisions {
    division.matches_records(sitting, vote_of, is_eligible)
  } by {
    records_are_kept(division, ballots[at], sitting, vote_of, is_eligible)
  }

  prove every at, division in report.divisions { division.follows_roll(roll) } by {
    roll_order_is_kept(division, ballots[at], roll)
  }

  proof lapses_reach_amendments(report.divisions, self)
  report
}

fn stands(earlier: [Division], at: Int) -> Bool {
  earlier.get(at) is some(division) and division.outcome.is_final
}

// Settles each question from the ballots at the same position, unless its earlier result stands.
fn Paper.divide(self, earlier: [Division], sitting: Sitting, ballots: [List<Ballot>]) -> Report {
  require ballots.size == @questions.size
  proved require every cast in ballots { cast.all_distinct(ballot => ballot.member) }
  claim result.divisions.size == @questions.size and follows_paper(result.divisions, self)
  claim names_unmet(result.divisions, @conditions)
  claim every at, division in result.divisions { division.accounts_for(ballots[at], sitting) }
  claim every at, division in result.divisions { division.keeps_order_of(ballots[at]) }

  var divisions = List<Division>(), outcomes = Map<Text, Outcome>(), open = OpenQuestions {}
  for at, question in @questions {
    invariant divisions.size == at and follows_paper(divisions, self)
    invariant names_unmet(divisions, @conditions)
    invariant every done in 0..at { divisions[done].accounts_for(ballots[done], sitting) }
    invariant every done in 0..at { divisions[done].keeps_order_of(ballots[done]) }
    invariant every done in 0..at { outcomes.get(@questions[done].id) == divisions[done].outcome }

    unmet = unmet_dependencies(@conditions[at], outcomes)
    prove unmet == unmet_after(@conditions[at], divisions) by {
      filter_same(
        @conditions[at],
        dependency => not dependency.put.allows(outcomes.get(dependency.on) else :lapsed),
        dependency => is_unmet(dependency, divisions),
      )
    }

    held_for = open.awaited_by(question.id, @conditions[at]).map(other => @questions[other].id)
    division = if stands(earlier, at) {
      earlier[at]
    } else if not held_for.is_empty() {
      Division.hold(question.id, held_for, ballots[at])
    } else if unmet.is_empty() {
      Division.put(question, sitting, ballots[at])
    } else {
      Division.lapse(question.id, unmet, ballots[at])
    }

    outcomes[question.id] = division.outcome
    if not division.outcome.is_final { open.add(question, at) }
    divisions.push(division)
  }

  Report { divisions, unfinished: if open.by_id.is_empty() { none } else { self } }
}

// The divisions are those of the first questions, and each that isn't held lapses just if it's
// moot.
spec fn follows_paper(divisions: [Division], paper: Paper) -> Bool {
  divisions.size <= paper.questions.size and every at, division in divisions {
    division.question == paper.questions[at].id
      and (division.outcome == :held
        or (division.outcome == :lapsed) == is_moot(paper.conditions[at], divisions[..at]))
  }
}

spec fn is_moot(conditions: [Dependency], earlier: [Division]) -> Bool {
  opaque

  any dependency in conditions {
    any division in earlier {
      division.question == dependency.on and not dependency.put.allows(division.outcome)
    }
  }
}

spec fn amendments_fall_with_parents(divisions: [Division], questions: [Question]) -> Bool {
  opaque

  divisions.size == questions.size and every at, question in questions {
    every above, parent in divisions {
      if question.amends == parent.question {
        at < above and (parent.outcome != :lapsed or divisions[at].outcome == :lapsed)
      }
    }
  }
}

proof fn lapses_reach_amendments(divisions: [Division], paper: Paper) {
  require divisions.size == paper.questions.size, follows_paper(divisions, paper)
  claim amendments_fall_with_parents(divisions, paper.questions)

  prove every at, question in paper.questions {
    every above, parent in divisions {
      if question.amends == parent.question {
        at < above and (parent.outcome != :lapsed or divisions[at].outcome == :lapsed)
      }
    }
  } by {
    lapse_reaches_amendment(divisions, paper, at, above)
  }
}

// The condition that the parent didn't meet is the amendment's too, so it's on an earlier question.
proof fn lapse_reaches_amendment(divisions: [Division], paper: Paper, at: Int, above: Int) {
  require divisions.size == paper.questions.size, follows_paper(divisions, paper)
  require 0 <= at < divisions.size, 0 <= above < divisions.size
  require paper.questions[at].amends == divisions[above].question
  claim at < above
  claim divisions[above].outcome != :lapsed or divisions[at].outcome == :lapsed

  prove paper.conditions[at]
    == with_taken_on(paper.questions[at].depends_on, paper.conditions[above])

  if paper.conditions[above].first_where(dependency => is_unmet(dependency, divisions[..above]))
      is some(unmet) {
    prove paper.conditions[at].has(unmet)
  }
}

// Each division's `unmet` has just the dependencies that an earlier result went against, in the
// order of its question's conditions.
spec fn names_unmet(divisions: [Division], conditions: [List<Dependency>]) -> Bool {
  divisions.size <= conditions.size and every at, division in divisions {
    division.outcome == :held or division.unmet == unmet_after(conditions[at], divisions[..at])
  }
}

spec fn unmet_after(conditions: [Dependency], earlier: [Division]) -> [Dependency] {
  opaque

  conditions.filter(dependency => is_unmet(dependency, earlier))
}

spec fn is_unmet(dependency: Dependency, earlier: [Division]) -> Bool {
  any division in earlier {
    division.question == dependency.on and not dependency.put.allows(division.outcome)
  }
}

fn unmet_dependencies(conditions: [Dependency], outcomes: Map<Text, Outcome>) -> List<Dependency> {
  proved require every dependency in conditions { outcomes.has(dependency.on) }

  conditions.filter(dependency => not dependency.put.allows(outcomes[dependency.on]))
}

// Returns a ballot for each member who voted on the question.
fn read_ballots<E>(
  question: Str,
  members: [Text],
  vote_of: readonly fn(member: Str, question: Str) -> Vote? fails E,
  is_eligible: readonly fn(member: Str, question: Str) -> Bool fails E,
) -> List<Ballot> fails E {
  proved require members.all_distinct(member => member)
  claim if succeeds { result.all_distinct(ballot => ballot.member) }
  claim if succeeds { are_in_roll_order(result, members) }

  claim if succeeds {
    every ballot in result {
      members.has(ballot.member)
        and (vote_of(ballot.member, question) returns vote and vote == ballot.vote)
        and (is_eligible(ballot.member, question) returns answer and answer == ballot.is_eligible)
    }
  }

  claim if succeeds {
    every member in members {
      vote_of(member, question) returns vote
        and (vote is none or any ballot in result { ballot.member == member })
    }
  }

  var ballots = List<Ballot>()
  for at, member in members {
    invariant every done in members[..at] {
      vote_of(done, question) returns vote
        and (vote is none or any ballot in ballots { ballot.member == done })
    }

    invariant every ballot in ballots { members[..at].has(ballot.member) }

    vote = vote_of(member, question) else continue
    ballots.push(Ballot { member, vote, is_eligible: is_eligible(member, question) })
  }

  ballots
}
