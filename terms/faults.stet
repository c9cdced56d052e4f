// What it means for a paper to have a fault, or to be sound. Only proofs use this.

part of divisions

spec fn has_fault(questions: [Question], fault: PaperError) -> Bool {
  opaque

  match fault {
    :repeated_question(id) => any later, question in questions {
      question.id == id and any at in 0..later { questions[at].id == id }
    }
    :unknown_dependency(id, on) => depends_on(questions, id, on)
      and every question in questions { question.id != on }
    :unknown_parent(id, parent) => amends(questions, id, parent)
      and every question in questions { question.id != parent }
    :circular(ids) => is_circle(questions, ids)
    :impossible_conditions(id, on) => any question in questions {
      question.id == id and is_impossible(conditions_of(questions, question), on)
    }
    :invalid_share(id) => any question in questions {
      question.id == id and has_invalid_share(question)
    }
  }
}

spec fn has_invalid_share(question: Question) -> Bool {
  question.least_share is some(share) and (share.ayes <= 0 or share.ayes > share.of)
}

spec fn shares_are_valid(questions: [Question]) -> Bool {
  every question in questions { not has_invalid_share(question) }
}

// Whatever the result of `on`, it fails to meet one of these conditions.
spec fn is_impossible(conditions: [Dependency], on: Str) -> Bool {
  rules_out(conditions, on, :agreed)
    and rules_out(conditions, on, :rejected)
    and rules_out(conditions, on, :lapsed)
}

spec fn rules_out(conditions: [Dependency], on: Str, outcome: Outcome) -> Bool {
  any dependency in conditions { dependency.on == on and not dependency.put.allows(outcome) }
}

spec fn are_possible(conditions: [Dependency]) -> Bool {
  every dependency in conditions { not is_impossible(conditions, dependency.on) }
}

spec fn can_all_be_put(questions: [Question]) -> Bool {
  every question in questions { are_possible(conditions_of(questions, question)) }
}

spec fn has_possible_parent(questions: [Question], id: Str) -> Bool {
  every parent in questions {
    if amends(questions, id, parent.id) { are_possible(conditions_of(questions, parent)) }
  }
}

spec fn depends_on(questions: [Question], id: Str, on: Str) -> Bool {
  any question in questions {
    question.id == id and any dependency in question.depends_on { dependency.on == on }
  }
}

spec fn amends(questions: [Question], id: Str, parent: Str) -> Bool {
  any question in questions {
    question.id == id and question.amends is some(named) and named == parent
  }
}

// On a paper that isn't loaded yet, `id` has a condition on `other`, or is amended by it.
spec fn waits_for_id(questions: [Question], id: Str, other: Str) -> Bool {
  opaque

  amends(questions, other, id) or any question in questions {
    question.id == id
      and any dependency in conditions_of(questions, question) { dependency.on == other }
  }
}

spec fn is_circle(questions: [Question], ids: [Text]) -> Bool {
  ids.size > 0 and every at, id in ids { waits_for_id(questions, id, next_in_circle(ids, at)) }
}

spec fn next_in_circle(ids: [Text], at: Int) -> Text { ids.get(at + 1) else ids.first() else "" }

// `ordered` has the same questions, with no id repeated, and each after all that it waits for.
spec fn can_be_settled_as(questions: [Question], ordered: [Question]) -> Bool {
  opaque

  questions.all_distinct(question => question.id)
    and ordered.all_distinct(question => question.id)
    and (every question in questions { ordered.has(question) })
    and (every question in ordered { questions.has(question) })
    and waits_come_first(ordered, ordered.map(question => conditions_of(questions, question)))
}

// The first question of a circle to be settled would have to come after another one of them.
proof fn circle_is_never_reached(
  questions: [Question],
  ordered: [Question],
  ids: [Text],
  count: Int,
) {
  require can_be_settled_as(questions, ordered), is_circle(questions, ids)
  require 0 <= count <= ordered.size
  claim every at in 0..count {
    every id in ids { ordered[at].id != id }
  }

  decreases count

  if count > 0 { circle_is_never_reached(questions, ordered, ids, count - 1) }
}

proof fn sound_paper_has_no_fault(questions: [Question], ordered: [Question], fault: PaperError) {
  about can_be_settled_as(questions, ordered), has_fault(questions, fault)

  require can_be_settled_as(questions, ordered)

  claim fault is :impossible_conditions(_, _) | :invalid_share(_) or not has_fault(questions, fault)

  if fault is :circular(ids) and is_circle(questions, ids) {
    circle_is_never_reached(questions, ordered, ids, ordered.size)
  }
}
