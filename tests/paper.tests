import divisions { Paper, PaperError, Question }
import ./helpers/papers { after, order_of }

// A question that only has to follow these others, whatever their results.
fn question(id: Str, follows: [Str] = []) -> Question {
  Question { id, depends_on: follows.map(on => after(on, :regardless)) }
}

fn amendment(id: Str, parent: Str, follows: [Str] = []) -> Question {
  Question { ..question(id, follows), amends: parent }
}

test "an empty paper loads" { expect order_of([]).is_empty() }

test "a paper that's already in order stays as it is" {
  questions = [question("c"), question("a"), question("d", ["a", "c"]), question("b")]
  expect order_of(questions) == ["c", "a", "d", "b"]
}

test "an amendment to an amendment is settled first, and the main question last" {
  questions = [question("main", ["1"]), question("other"), question("1", ["1a"]), question("1a")]
  expect order_of(questions) == ["1a", "1", "main", "other"]
}

test "questions that one brings forward are settled as they're listed, and not as it names them" {
  expect order_of([question("main", ["B", "A"]), question("A"), question("B")])
    == ["A", "B", "main"]
  expect order_of([question("main", ["A", "B"]), question("B"), question("A")])
    == ["B", "A", "main"]
}

test "a question that's brought forward brings its own dependencies, just before it" {
  questions = [question("main", ["B", "A"]), question("A", ["a"]), question("B"), question("a")]
  expect order_of(questions) == ["a", "A", "B", "main"]
}

test "dependencies and amendments are brought forward together, as they're listed" {
  questions = [question("main", ["B", "A"]), question("A"), amendment("1", "main"), question("B")]
  expect order_of(questions) == ["A", "1", "B", "main"]
}

test "a question may name the same dependency twice" {
  expect order_of([question("b", ["a", "a"]), question("a")]) == ["a", "b"]
}

test "a repeated question is refused" {
  expect order_of([question("a"), question("b"), question("a")]) fails :repeated_question("a")
}

test "a dependency that isn't on the paper is refused" {
  expect order_of([question("a"), question("b", ["A"])]) fails :unknown_dependency("b", "A")
}

test "a circle is refused, and only the questions in it are named" {
  expect order_of([question("a", ["a"])]) fails :circular(["a"])

  questions = [
    question("x", ["a"]),
    question("a", ["b"]),
    question("b", ["c"]),
    question("c", ["a"]),
  ]
  expect order_of(questions) fails :circular(["a", "b", "c"])
}

test "an amendment is brought forward by the parent that it names" {
  questions = [question("main"), question("other"), amendment("1", "main"), amendment("1a", "1")]
  expect order_of(questions) == ["1a", "1", "main", "other"]
}

test "a parent may also depend on its amendment, regardless" {
  expect order_of([question("main", ["1"]), amendment("1", "main")]) == ["1", "main"]
}

test "a parent that isn't on the paper is refused" {
  expect order_of([question("main"), amendment("1", "mian")]) fails :unknown_parent("1", "mian")
}

test "an amendment can't amend itself or its own amendment, or depend on its parent" {
  expect order_of([question("main"), amendment("1", "1")]) fails :circular(["1"])
  expect order_of([question("main"), amendment("1", "main", ["main"])]) fails :circular([
    "main", "1",
  ])

  // Each waits for the next, which is its amendment and not its parent.
  expect order_of([amendment("a", "b"), amendment("b", "c"), amendment("c", "a")]) fails :circular([
    "a", "c", "b",
  ])
}

test "of several faults, a repeated id is given first, and an unknown id before a circle" {
  circle = question("c", ["c"])
  unknown = question("u", ["x", "y"])
  expect order_of([circle, unknown, question("a"), question("a")]) fails :repeated_question("a")
  expect order_of([circle, unknown]) fails :unknown_dependency("u", "x")
  expect order_of([circle, amendment("1", "x")]) fails :unknown_parent("1", "x")
  expect order_of([amendment("1", "x"), circle, circle]) fails :repeated_question("c")
}

test "a refusal says what to mend" {
  expect "{PaperError.repeated_question("a")}" == "question a is on the paper more than once"
  expect "{PaperError.unknown_dependency("b", "x")}"
    == "question b depends on x, which isn't on the paper"
  expect "{PaperError.unknown_parent("1", "x")}" == "question 1 amends x, which isn't on the paper"
  expect "{PaperError.circular(["a", "b"])}"
    == "these questions depend on each other in a circle: a, b"
  expect "{PaperError.impossible_conditions("b", "a")}"
    == "question b can never be put, since no result of a meets all of its conditions"
  expect "{PaperError.invalid_share("a")}"
    == "question a needs an invalid share of the votes: a/b has to have 0 < a <= b"
}

// Returns a pair for each question and each one that it waits for.
fn waits_in(questions: [Question]) -> List<(Text, Text)> {
  var waits = List<(Text, Text)>()
  for asked in questions {
    for link in asked.depends_on { waits.push((asked.id, link.on)) }
    if asked.amends is some(parent) { waits.push((parent, asked.id)) }

    // The parents may form a circle, so this climbs no more levels than there are questions.
    var above = asked.amends
    for _ in questions {
      id = above else break
      parent = questions.first_where(other => other.id == id) else panic("parents are on the paper")
      for link in parent.depends_on {
        if link.put != :regardless { waits.push((asked.id, link.on)) }
      }

      above = parent.amends
    }
  }

  waits
}

// A plain way to look for a circle: keep crossing off the questions that wait for no others.
fn has_circle(questions: [Question]) -> Bool {
  var left = waits_in(questions)
  for _ in questions {
    waiting = Set.of(left.map(((from, _)) => from))
    left.retain(((_, to)) => waiting.has(to))
  }

  not left.is_empty()
}

// Whether these are different questions, and each waits for the next, and the last for the first.
fn is_circle(ids: [Text], questions: [Question]) -> Bool {
  links = List.filled_by(ids.size, at => (ids[at], ids[(at + 1) % ids.size]))
  waits = waits_in(questions)
  not ids.is_empty() and Set.of(ids).size == ids.size and links.all(link => waits.has(link))
}

// Returns the circle that the paper is refused for, if it is.
fn circle_in(questions: [Question]) -> List<Text>? {
  _ = Paper.load(questions) catch :circular(ids) { return ids }
  none
}

fn expect_refusal_just_for_a_circle(questions: [Question]) {
  if has_circle(questions) {
    expect circle_in(questions) is some(ids) and is_circle(ids, questions)
  } else {
    expect order_of(questions).size == questions.size
  }
}

fn linked(id: Str, follows: [Text]) -> Question { question(id, follows.map(on => on[..])) }

// Returns an id for each pick, from among the first `count` that have this prefix.
fn picked(prefix: Str, count: Size, picks: [u8]) -> List<Text> {
  if count == 0 { [] } else { picks.map(pick => "{prefix}{Int(pick) % count}") }
}

// The graph library doesn't prove what it says about circles, so these stand in for that proof.
test "of all papers with four questions, just those with a circle are refused, and it's named" {
  for links in 0..65_536 {
    questions = List.filled_by(4, from => {
      targets = [0, 1, 2, 3].filter(to => (links >> (4 * from + to)) & 1 == 1)
      Question { id: "{from}", depends_on: targets.map(to => after("{to}", :regardless)) }
    })

    expect_refusal_just_for_a_circle(questions)
  }
}

test "a paper with any links at all is refused just if it has a circle" (links: List<List<u8>>) {
  expect_refusal_just_for_a_circle(List.filled_by(links.size, at => {
    linked("q{at}", picked("q", links.size, links[at]))
  }))
}

// Each question amends any of the three or none, and has no dependency on each of the other two, or
// one that's regardless, or one that's taken on.
test "of all papers with three questions and any parents, just those with a circle are refused" {
  for parents in 0..64 {
    for links in 0..729 {
      expect_refusal_just_for_a_circle(List.filled_by(3, from => {
        parent = (parents >> (2 * from)) & 3
        var asked = Question { id: "{from}", amends: if parent < 3 { "{parent}" } else { none } }
        for step in 0..2 {
          on: Text = "{(from + 1 + step) % 3}"
          kind = links / 3.pow(2 * from + step) % 3
          if kind == 1 { asked.depends_on.push(after(on, :regardless)) }
          if kind == 2 { asked.depends_on.push(after(on, :if_agreed)) }
        }

        asked
      }))
    }
  }
}

// A question to be. The paper lists its questions by `place`.
data Placed { place: u8, picks_before: List<u8>, picks_after: List<u8> }

// Links at random seldom make a long circle, so this builds one. The other questions are either
// ones that it waits for, or ones that wait for it, so they make no second circle.
test "a circle of any length is named in full, wherever it is among other questions" (
  first: Placed,
  rest: List<Placed>,
  waited_for: List<Placed>,
  waiting: List<Placed>,
) {
  circle = [first] + rest
  var placed = List<(u8, Question)>()
  for at, draft in circle {
    ahead = picked("ahead ", waited_for.size, draft.picks_before)
    behind = picked("ahead ", waited_for.size, draft.picks_after)
    next: Text = "circle {(at + 1) % circle.size}"
    placed.push((draft.place, linked("circle {at}", ahead + [next] + behind)))
  }

  for at, draft in waited_for {
    placed.push((draft.place, linked("ahead {at}", picked("ahead ", at, draft.picks_before))))
  }

  for at, draft in waiting {
    ahead = picked("waiting ", at, draft.picks_before)
    behind = picked("circle ", circle.size, draft.picks_after)
    placed.push((draft.place, linked("waiting {at}", ahead + behind)))
  }

  questions = placed.sorted_by(((place, _)) => place).map(((_, asked)) => asked)
  expect circle_in(questions) is some(ids) and is_circle(ids, questions) and ids.size == circle.size
}
