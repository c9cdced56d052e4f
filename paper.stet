// The day's paper: its questions, and the order that they're settled in.

part of divisions

import graph

// Ids are compared exactly, so "A1" and "a1" are different questions.
pub data Question {
  id: Text,
  depends_on: List<Dependency> = [],
  // Its parent. It's settled before that, and takes on that question's conditions.
  amends: Text? = none,
  // What it needs besides more ayes than noes. Its amendments don't take these on.
  least_ayes: Size = 0,
  least_share: Share? = none,
}

// A paper that can be settled. Its questions are in the order that they will be.
pub type Paper {
  pub readonly questions: List<Question>,
  // For the question at the same position, its own dependencies and then those that it takes on.
  pub readonly conditions: List<List<Dependency>>,
}
  claim @conditions.size == @questions.size
  claim @questions.all_distinct(question => question.id)
  claim waits_are_met(@questions, @conditions)
  // A question with no parent takes on nothing, and any other takes on its parent's conditions.
  claim every at, question in @questions {
    if question.amends is none { @conditions[at] == question.depends_on }
  }
  claim every at, question in @questions {
    every above, parent in @questions {
      if question.amends == parent.id {
        @conditions[at] == with_taken_on(question.depends_on, @conditions[above])
      }
    }
  }

// Each question comes after all those that its conditions name, and before its parent.
spec fn waits_are_met(questions: [Question], conditions: [List<Dependency>]) -> Bool {
  conditions.size == questions.size and every at, question in questions {
    (every dependency in conditions[at] {
      any earlier in 0..at { questions[earlier].id == dependency.on }
    })
      and if question.amends is some(parent) {
        any later in at + 1..questions.size { questions[later].id == parent }
      }
  }
}

// In a circle, each question waits for the next, and the last waits for the first. A question waits
// for its dependencies, its own or taken on, and for its amendments.
pub type PaperError =
  | repeated_question(Text)
  | unknown_dependency(question: Text, on: Text)
  | unknown_parent(question: Text, parent: Text)
  | circular(List<Text>)
  | impossible_conditions(question: Text, on: Text)
  | invalid_share(question: Text)

PaperError is Shown {
  fn text(self) -> Text {
    match self {
      :repeated_question(id) => "question {id} is on the paper more than once"
      :unknown_dependency(id, on) => "question {id} depends on {on}, which isn't on the paper"
      :unknown_parent(id, parent) => "question {id} amends {parent}, which isn't on the paper"
      :circular(ids) => "these questions depend on each other in a circle: {ids.join(", ")}"
      :impossible_conditions(id, on) =>
        "question {id} can never be put, since no result of {on} meets all of its conditions"
      :invalid_share(id) =>
        "question {id} needs an invalid share of the votes: a/b has to have 0 < a <= b"
    }
  }
}

// Checks the questions, and puts them in order. They stay as they were listed, except that one is
// brought forward if an earlier one waits for it. If a question brings several forward, they come
// in the paper's order, each after those that it waits for in turn.
pub fn Paper.load(questions: [Question]) -> Paper fails PaperError {
  // No question is lost, changed or made up.
  claim if succeeds { result.questions.size == questions.size }
  claim if succeeds {
    every question in questions { result.questions.has(question) }
  }

  claim if succeeds {
    every question in result.questions { questions.has(question) }
  }

  // A paper is refused just if it has a fault, and the reason that's given is one of its faults.
  claim if fails PaperError(fault) { has_fault(questions, fault) }
  claim if succeeds {
    every fault: PaperError { not has_fault(questions, fault) }
  }

  // Impossible conditions are put down to the question that brings them in, and not to one that
  // only takes them on. They're reported only if the paper has no other kind of fault.
  claim if fails PaperError(fault) {
    if fault is :impossible_conditions(id, _) {
      has_possible_parent(questions, id) and every other: PaperError {
        other is :impossible_conditions(_, _) or not has_fault(questions, other)
      }
    }
  }

  // Only a repeated id is reported before an invalid share.
  claim if fails PaperError(fault) {
    shares_are_valid(questions) or fault is :repeated_question(_) | :invalid_share(_)
  }

  // However its questions are listed, a paper that could be settled in some order is accepted,
  // unless it has an invalid share or impossible conditions.
  claim every ordered: List<Question> {
    if can_be_settled_as(questions, ordered)
        and shares_are_valid(questions)
        and can_all_be_put(questions) {
      succeeds
    }
  }

  paper = Paper.in_order(questions)
  prove can_be_settled_as(questions, paper.questions)
  paper.check_conditions()
  paper
}

// Puts the questions in order, with their conditions, which may yet be impossible.
fn Paper.in_order(questions: [Question]) -> Paper fails PaperError {
  claim if fails PaperError(fault) {
    has_fault(questions, fault) and fault is not :impossible_conditions(_, _)
  }

  claim if fails PaperError(fault) {
    shares_are_valid(questions) or fault is :repeated_question(_) | :invalid_share(_)
  }

  claim if succeeds {
    result.questions.size == questions.size and shares_are_valid(questions)
  }

  claim if succeeds { can_be_settled_as(questions, result.questions) }
  claim if succeeds {
    are_conditions(questions, result.questions, result.conditions)
  }

  positions = positions_by_id(questions)
  check_shares(questions)

  // What's taken on can't be worked out until the parents are known to form no circle. It then adds
  // to what a question waits for, so the paper is ordered again.
  named = named_edges(questions, positions)
  first_order = settling_order(questions, named)
  proof edges_put_amendments_first(questions, named, first_order)
  conditions = all_conditions(questions, positions, first_order)

  edges = all_edges(questions, positions, conditions, named)
  order = settling_order(questions, edges)

  ordered = order.map(at => questions[at])
  ordered_conditions = order.map(at => conditions[at])
  proof order_meets_waits(questions, conditions, edges, order, ordered, ordered_conditions)
  proof order_keeps_conditions(questions, conditions, order, ordered, ordered_conditions)
  Paper { questions: ordered, conditions: ordered_conditions }
}

// Returns the position of each question, after all those that it has an edge to.
fn settling_order(questions: [Question], edges: [(Int, Int)]) -> List<u32> fails PaperError {
  proved require are_waits(questions, edges)
  claim if fails PaperError(fault) { has_fault(questions, fault) and fault is :circular(_) }
  claim if succeeds { order_has_each_once(result, questions.size) }
  claim if succeeds { follows_edges(result, edges) }

  needs = graph.Graph.from_edges(questions.size, edges) else {
    panic("a paper has at most 2^30 questions, and 2^30 links between them")
  }

  order = needs.reverse_toposort() catch cycle {
    fail :circular(checked_circle(questions, edges, cycle.nodes))
  }

  proof pigeonhole(range_list(0, questions.size), at => at, order.map(at => Int(at)))
  order
}

// Returns the ids of the questions at these positions. The graph library doesn't prove that a cycle
// which it reports is one, so this checks each link, and panics sooner than give a false reason.
fn checked_circle(questions: [Question], edges: [(Int, Int)], positions: [u32]) -> List<Text> {
  proved require are_waits(questions, edges)
  claim is_circle(questions, result)

  if positions.is_empty() { panic("a cycle has a node") }
  ids = positions.map(at => questions.get(at)?.id else panic("each node is a question"))
  links = Set.of(edges)
  for turn, at in positions {
    next = positions.get(turn + 1) else positions[0]
    if not links.has((Int(at), Int(next))) { panic("each node in a cycle leads to the next") }
  }

  ids
}

// Returns an edge from each question's position to that of each of its dependencies and amendments.
fn named_edges(questions: [Question], positions: Map<Text, Int>) -> List<(Int, Int)>
    fails PaperError {
  proved require are_positions(questions, positions)
  claim if fails PaperError(fault) {
    has_fault(questions, fault) and fault is not :impossible_conditions(_, _)
  }

  claim if succeeds { are_waits(questions, result) }
  claim if succeeds { names_are_known(questions, positions) }
  claim if succeeds { has_named_edges(questions, result) }

  var edges = List<(Int, Int)>()
  for at, question in questions {
    for nth, dependency in question.depends_on {
      invariant every done in 0..at { has_parent_edge(questions, edges, done) }
      invariant every done in 0..at {
        every other in questions[done].depends_on { has_edge(questions, edges, done, other) }
      }

      invariant every other in question.depends_on[..nth] {
        positions.has(other.on) and has_edge(questions, edges, at, other)
      }

      target =
        positions.get(dependency.on) else fail :unknown_dependency(question.id, dependency.on)

      edges.push((at, target))
    }

    if question.amends is some(parent) {
      source = positions.get(parent) else fail :unknown_parent(question.id, parent)
      edges.push((source, at))
    }
  }

  edges
}

// Returns the named edges, and one for each dependency that's taken on. A question's edges are
// followed in turn, so they're sorted, to bring others forward in the paper's order.
fn all_edges(
  questions: [Question],
  positions: Map<Text, Int>,
  conditions: [List<Dependency>],
  named: [(Int, Int)],
) -> List<(Int, Int)> {
  proved require are_positions(questions, positions), names_are_known(questions, positions)
  proved require are_conditions(questions, questions, conditions)
  proved require are_waits(questions, named), has_named_edges(questions, named)
  claim are_waits(questions, result), has_named_edges(questions, result)
  claim has_condition_edges(questions, conditions, result)

  var edges = copy named
  for at, question in questions {
    invariant are_waits(questions, edges), named.is_prefix_of(edges)
    invariant has_condition_edges(questions, conditions[..at], edges)

    prove conditions[at] == conditions_of(questions, question)
    prove every dependency in question.depends_on { has_edge(questions, named, at, dependency) }
    prove every dependency in question.depends_on { has_edge(questions, edges, at, dependency) }
    for nth in question.depends_on.size..conditions[at].size {
      invariant are_waits(questions, edges), named.is_prefix_of(edges)
      invariant has_condition_edges(questions, conditions[..at], edges)
      invariant every done in 0..nth { has_edge(questions, edges, at, conditions[at][done]) }

      dependency = conditions[at][nth]
      proof dependency_is_awaited(questions, at, dependency)
      proof condition_is_named(questions, at, questions.size, dependency)
      edges.push((at, positions[dependency.on]))
    }
  }

  spec unsorted = edges
  edges.sort()
  prove every edge in edges { unsorted.has(edge) }
  prove every edge in unsorted { edges.has(edge) }
  prove every edge in named { edges.has(edge) }
  edges
}

fn positions_by_id(questions: [Question]) -> Map<Text, Int> fails PaperError {
  claim if fails PaperError(fault) {
    has_fault(questions, fault) and fault is :repeated_question(_)
  }

  claim succeeds == questions.all_distinct(question => question.id)
  claim if succeeds { are_positions(questions, result) }

  var positions = Map<Text, Int>()
  for at, question in questions {
    invariant every id, done in positions { 0 <= done < at and questions[done].id == id }

    if positions.has(question.id) { fail :repeated_question(question.id) }
    positions[question.id] = at
  }

  positions
}
