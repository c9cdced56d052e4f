import divisions { Dependency, Paper, Question }
import ./helpers/papers { after, conditional }

// Loads A and then these, and returns how many questions that makes.
fn load_after_a(questions: [Question]) -> Int {
  Paper.load([Question { id: "A" }] + questions).questions.size
}

test "conditions that allow no result of another question are refused" {
  expect load_after_a([
    conditional("B", "A", [:if_agreed, :if_rejected]),
  ]) fails :impossible_conditions("B", "A")
}

test "conditions that allow only a lapse are accepted, until that's ruled out too" {
  expect load_after_a([conditional("B", "A", [:unless_agreed, :unless_rejected])]) == 2
  expect load_after_a([
    conditional("B", "A", [:unless_agreed, :unless_rejected, :unless_lapsed]),
  ]) fails :impossible_conditions("B", "A")
}

test "an amendment's own condition can't contradict one that it takes on" {
  parent = conditional("B", "A", [:if_agreed])
  expect load_after_a([
    parent,
    conditional("B1", "A", [:unless_agreed], amends: "B"),
  ]) fails :impossible_conditions("B1", "A")
}

test "three conditions from three levels can rule out every result" {
  expect load_after_a([
    conditional("B", "A", [:unless_agreed]),
    conditional("B1", "A", [:unless_rejected], amends: "B"),
    conditional("B1a", "A", [:unless_lapsed], amends: "B1"),
  ]) fails :impossible_conditions("B1a", "A")
}

test "the question that's named isn't one whose parent has the fault, wherever that's listed" {
  parent = conditional("B", "A", [:if_agreed, :if_rejected])
  amendment = conditional("B1", "C", [:if_agreed, :if_rejected], amends: "B")
  others = [amendment, Question { id: "B1a", amends: "B1" }, Question { id: "C" }]
  place = each(0..=3)
  expect load_after_a(others[..place] + [parent] + others[place..]) fails :impossible_conditions(
    "B",
    "A",
  )
}

test "any other fault is reported first" {
  impossible = conditional("B", "A", [:if_agreed, :if_rejected])
  expect load_after_a([impossible, Question { id: "A" }]) fails :repeated_question("A")
  expect load_after_a([impossible, conditional("C", "x", [:regardless])]) fails :unknown_dependency(
    "C",
    "x",
  )
  expect load_after_a([impossible, Question { id: "C", amends: "x" }]) fails :unknown_parent(
    "C",
    "x",
  )

  // This circle is only closed by a condition that's taken on.
  circle = [conditional("C", "C1", [:if_agreed]), Question { id: "C1", amends: "C" }]
  expect load_after_a([impossible] + circle) fails :circular(["C1"])
}

test "an impossibility that runs through several questions isn't looked for" {
  depends_on: List<Dependency> = [after("A", :if_rejected), after("B", :if_agreed)]
  expect load_after_a([conditional("B", "A", [:if_agreed]), Question { id: "C", depends_on }]) == 3
}
