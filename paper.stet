// The day's paper: its questions, and how it's loaded or refused.

part of divisions

// Ids are compared exactly, so "A1" and "a1" are different questions.
pub data Question {
  id: Text,
  depends_on: List<Dependency> = [],
  // Its parent. It's settled before that, and takes on that question's conditions.
  amends: Text? = none,
  // What it needs besides more ayes than noes. Its amendments don't take these on.
  least_ayes: Size = 0,
  least_share: Share? = none,
}

// A paper that can be settled. Its questions are in the order that they will be.
pub type Paper {
  pub readonly questions: List<Question>,
  // For the question at the same position, its own dependencies and then those that it takes on.
  pub readonly conditions: List<List<Dependency>>,
}
  claim @conditions.size == @questions.size
  claim @questions.all_distinct(question => question.id)
  claim waits_come_first(@questions, @conditions)
  // A question with no parent takes on nothing, and any other takes on its parent's conditions.
  claim every at, question in @questions {
    if question.amends is none { @conditions[at] == question.depends_on }
  }
  claim every at, question in @questions {
    every above, parent in @questions {
      if question.amends == parent.id {
        @conditions[at] == with_taken_on(question.depends_on, @conditions[above])
      }
    }
  }

// Each question comes after all those that its conditions name, and before its parent.
spec fn waits_come_first(questions: [Question], conditions: [List<Dependency>]) -> Bool {
  conditions.size == questions.size and every at, question in questions {
    (every dependency in conditions[at] {
      any earlier in 0..at { questions[earlier].id == dependency.on }
    })
      and if question.amends is some(parent) {
        any later in at + 1..questions.size { questions[later].id == parent }
      }
  }
}

// In a circle, each question waits for the next, and the last waits for the first. A question waits
// for its dependencies, its own or taken on, and for its amendments.
pub type PaperError =
  | repeated_question(Text)
  | unknown_dependency(question: Text, on: Text)
  | unknown_parent(question: Text, parent: Text)
  | circular(List<Text>)
  | impossible_conditions(question: Text, on: Text)
  | invalid_share(question: Text)

PaperError is Shown {
  fn text(self) -> Text {
    match self {
      :repeated_question(id) => "question {id} is on the paper more than once"
      :unknown_dependency(id, on) => "question {id} depends on {on}, which isn't on the paper"
      :unknown_parent(id, parent) => "question {id} amends {parent}, which isn't on the paper"
      :circular(ids) => "these questions depend on each other in a circle: {ids.join(", ")}"
      :impossible_conditions(id, on) =>
        "question {id} can never be put, since no result of {on} meets all of its conditions"
      :invalid_share(id) =>
        "question {id} needs an invalid share of the votes: a/b has to have 0 < a <= b"
    }
  }
}

// Checks the questions, and puts them in order. They stay as they were listed, except that one is
// brought forward if an earlier one waits for it. If a question brings several forward, they come
// in the paper's order, each after those that it waits for in turn.
pub fn Paper.load(questions: [Question]) -> Paper fails PaperError {
  // No question is lost, changed or made up.
  claim if succeeds { result.questions.size == questions.size }
  claim if succeeds {
    every question in questions { result.questions.has(question) }
  }

  claim if succeeds {
    every question in result.questions { questions.has(question) }
  }

  // A paper is refused just if it has a fault, and the reason that's given is one of its faults.
  claim if fails PaperError(fault) { has_fault(questions, fault) }
  claim if succeeds {
    every fault: PaperError { not has_fault(questions, fault) }
  }

  // Impossible conditions are put down to the question that brings them in, and not to one that
  // only takes them on. They're reported only if the paper has no other kind of fault.
  claim if fails PaperError(fault) {
    if fault is :impossible_conditions(id, _) {
      has_possible_parent(questions, id) and every other: PaperError {
        other is :impossible_conditions(_, _) or not has_fault(questions, other)
      }
    }
  }

  // Only a repeated id is reported before an invalid share.
  claim if fails PaperError(fault) {
    shares_are_valid(questions) or fault is :repeated_question(_) | :invalid_share(_)
  }

  // However its questions are listed, a paper that could be settled in some order is accepted,
  // unless it has an invalid share or impossible conditions.
  claim every ordered: List<Question> {
    if can_be_settled_as(questions, ordered)
        and shares_are_valid(questions)
        and can_all_be_put(questions) {
      succeeds
    }
  }

  paper = Paper.in_order(questions)
  prove can_be_settled_as(questions, paper.questions)
  paper.check_conditions()
  paper
}

// Puts the questions in order, with their conditions, which may yet be impossible.
fn Paper.in_order(questions: [Question]) -> Paper fails PaperError {
  claim if fails PaperError(fault) {
    has_fault(questions, fault) and fault is not :impossible_conditions(_, _)
  }

  claim if fails PaperError(fault) {
    shares_are_valid(questions) or fault is :repeated_question(_) | :invalid_share(_)
  }

  claim if succeeds {
    result.questions.size == questions.size and shares_are_valid(questions)
  }

  claim if succeeds { can_be_settled_as(questions, result.questions) }
  claim if succeeds {
    are_conditions(questions, result.questions, result.conditions)
  }

  positions = positions_by_id(questions)
  check_shares(questions)

  // What's taken on can't be worked out until the parents are known to form no circle. It then adds
  // to what a question waits for, so the paper is ordered again.
  named = named_edges(questions, positions)
  first_order = settling_order(questions, named)
  proof edges_put_amendments_first(questions, named, first_order)
  conditions = all_conditions(questions, positions, first_order)

  edges = all_edges(questions, positions, conditions, named)
  order = settling_order(questions, edges)

  ordered = order.map(at => questions[at])
  ordered_conditions = order.map(at => conditions[at])
  proof order_puts_waits_first(questions, conditions, edges, order, ordered, ordered_conditions)
  proof order_keeps_conditions(questions, conditions, order, ordered, ordered_conditions)
  Paper { questions: ordered, conditions: ordered_conditions }
}

fn positions_by_id(questions: [Question]) -> Map<Text, Int> fails PaperError {
  claim if fails PaperError(fault) {
    has_fault(questions, fault) and fault is :repeated_question(_)
  }

  claim succeeds == questions.all_distinct(question => question.id)
  claim if succeeds { are_positions(questions, result) }

  var positions = Map<Text, Int>()
  for at, question in questions {
    invariant every id, done in positions { 0 <= done < at and questions[done].id == id }

    if positions.has(question.id) { fail :repeated_question(question.id) }
    positions[question.id] = at
  }

  positions
}

spec fn are_positions(questions: [Question], positions: Map<Text, Int>) -> Bool {
  questions.all_distinct(question => question.id)
    and (every question in questions { positions.has(question.id) })
    and every id, at in positions { 0 <= at < questions.size and questions[at].id == id }
}
