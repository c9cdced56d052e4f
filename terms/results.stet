// What it means for a report's results to follow from its paper. Only proofs use this.

part of divisions

// Each question has one result, in the paper's order, and is held or lapses just when it has to.
spec fn Report.is_of(self, paper: Paper) -> Bool {
  @divisions.size == paper.questions.size
    and follows_paper(@divisions, paper)
    and finals_wait_for_finals(@divisions, paper)
    and amendments_lapse_with_parents(@divisions, paper.questions)
    and (@unfinished is none or @unfinished == paper)
}

// The divisions are those of the first questions, and each follows from those before it.
spec fn follows_paper(divisions: [Division], paper: Paper) -> Bool {
  divisions.size <= paper.questions.size and every at, division in divisions {
    division.question == paper.questions[at].id and division.follows(divisions[..at], paper)
  }
}

// A hold names just the open questions that it waits for, in order. A question that isn't held
// lapses if any of its conditions isn't met, and names just those, in their order.
spec fn Division.follows(self, earlier: [Division], paper: Paper) -> Bool {
  opaque

  earlier.size < paper.questions.size
    and @held_for == open_waits_after(earlier, paper).map(at => earlier[at].question)
    and (@outcome == :held) == (open_waits_after(earlier, paper).size > 0)
    and (@outcome == :held
      or (@unmet == unmet_after(paper.conditions[earlier.size], earlier)
        and (@outcome == :lapsed) == has_unmet(paper.conditions[earlier.size], earlier)))
}

// On a loaded paper, the question at `at` has a condition on the one at `other`, or is amended by
// it.
spec fn Paper.waits_for_position(self, at: Int, other: Int) -> Bool {
  0 <= at < @questions.size
    and 0 <= other < @questions.size
    and (@questions[other].amends == @questions[at].id
      or any dependency in @conditions[at] { dependency.on == @questions[other].id })
}

// The positions of the open questions that the next one waits for.
spec fn open_waits_after(earlier: [Division], paper: Paper) -> [Int] {
  opaque

  claim every at in result { 0 <= at < earlier.size }
  claim every at, division in earlier {
    result.has(at) == (not division.outcome.is_final and paper.waits_for_position(earlier.size, at))
  }

  claim result.strictly_sorted((a, b) => a < b)

  range_list(0, earlier.size)
    .filter(at => not earlier[at].outcome.is_final and paper.waits_for_position(earlier.size, at))
}

spec fn has_unmet(conditions: [Dependency], earlier: [Division]) -> Bool {
  opaque

  any dependency in conditions { is_unmet(dependency, earlier) }
}

spec fn unmet_after(conditions: [Dependency], earlier: [Division]) -> [Dependency] {
  opaque

  conditions.filter(dependency => is_unmet(dependency, earlier))
}

spec fn is_unmet(dependency: Dependency, earlier: [Division]) -> Bool {
  any division in earlier {
    division.question == dependency.on and not dependency.put.allows(division.outcome)
  }
}

// Nothing is decided, or even put, while a question that it waits for is open.
spec fn finals_wait_for_finals(divisions: [Division], paper: Paper) -> Bool {
  opaque

  every at, division in divisions {
    every other, waited_for in divisions {
      if division.outcome != :held and paper.waits_for_position(at, other) {
        waited_for.outcome.is_final
      }
    }
  }
}

proof fn holds_follow_open_results(divisions: [Division], paper: Paper) {
  require follows_paper(divisions, paper)
  claim finals_wait_for_finals(divisions, paper)
}

proof fn open_result_holds(divisions: [Division], paper: Paper, at: Int, other: Int) {
  require follows_paper(divisions, paper), 0 <= at < divisions.size, 0 <= other < divisions.size
  claim if divisions[at].outcome != :held and paper.waits_for_position(at, other) {
    divisions[other].outcome.is_final
  }
}

// Each final result in `earlier` is still there, as far as `divisions` goes.
spec fn keeps_finals(divisions: [Division], earlier: [Division]) -> Bool {
  every at, division in divisions {
    if at < earlier.size and earlier[at].outcome.is_final { division == earlier[at] }
  }
}

// All that a final question waits for were final too, so they haven't changed, and it still
// follows.
proof fn final_result_still_follows(divisions: [Division], earlier: [Division], paper: Paper) {
  require follows_paper(divisions, paper), follows_paper(earlier, paper)
  require keeps_finals(divisions, earlier)
  require divisions.size < earlier.size, earlier[divisions.size].outcome.is_final
  claim earlier[divisions.size].follows(divisions, paper)

  at = divisions.size

  prove earlier[at].follows(earlier[..at], paper)
  prove every other in open_waits_after(divisions, paper) { divisions[other].outcome.is_final }
  prove open_waits_after(divisions, paper).size == 0

  filter_same(
    paper.conditions[at],
    dependency => is_unmet(dependency, divisions),
    dependency => is_unmet(dependency, earlier[..at]),
  )
}

spec fn amendments_lapse_with_parents(divisions: [Division], questions: [Question]) -> Bool {
  opaque

  divisions.size == questions.size and every at, question in questions {
    every above, parent in divisions {
      if question.amends == parent.question {
        at < above and (parent.outcome != :lapsed or divisions[at].outcome == :lapsed)
      }
    }
  }
}

proof fn lapses_reach_amendments(divisions: [Division], paper: Paper) {
  require divisions.size == paper.questions.size, follows_paper(divisions, paper)
  claim amendments_lapse_with_parents(divisions, paper.questions)

  prove every at, question in paper.questions {
    every above, parent in divisions {
      if question.amends == parent.question {
        at < above and (parent.outcome != :lapsed or divisions[at].outcome == :lapsed)
      }
    }
  } by {
    lapse_reaches_amendment(divisions, paper, at, above)
  }
}

// The condition that the parent didn't meet is the amendment's too, so it's on an earlier question.
proof fn lapse_reaches_amendment(divisions: [Division], paper: Paper, at: Int, above: Int) {
  require divisions.size == paper.questions.size, follows_paper(divisions, paper)
  require 0 <= at < divisions.size, 0 <= above < divisions.size
  require paper.questions[at].amends == divisions[above].question
  claim at < above
  claim divisions[above].outcome != :lapsed or divisions[at].outcome == :lapsed

  prove paper.conditions[at]
    == with_taken_on(paper.questions[at].depends_on, paper.conditions[above])

  open_result_holds(divisions, paper, above, at)
  prove divisions[above].follows(divisions[..above], paper)
  if paper.conditions[above].first_where(dependency => is_unmet(dependency, divisions[..above]))
        is some(unmet)
      and divisions[above].outcome == :lapsed {
    prove every other in 0..above {
      if divisions[other].question == unmet.on { divisions[other].outcome.is_final }
    }

    prove paper.conditions[at].has(unmet)
  }
}

// Each hold goes back to an inquorate question, so with none of those, all the results are final.
proof fn holds_begin_with_inquorate(divisions: [Division], paper: Paper, count: Int) {
  require follows_paper(divisions, paper), 0 <= count <= divisions.size
  require every division in divisions { division.outcome != :inquorate }
  claim every at in 0..count { divisions[at].outcome.is_final }
  decreases count

  if count > 0 {
    holds_begin_with_inquorate(divisions, paper, count - 1)
    prove divisions[count - 1].follows(divisions[..count - 1], paper)
    prove every other in open_waits_after(divisions[..count - 1], paper) {
      divisions[other].outcome.is_final
    }
  }
}
