import divisions { Dependency, Paper, PaperError, Question }

fn question(id: Str, after: [Str] = []) -> Question {
  Question { id, depends_on: after.map(on => Dependency { on, put: :regardless }) }
}

fn order_of(questions: [Question]) -> List<Text> {
  Paper.load(questions).questions.map(loaded => loaded.id)
}

test "an empty paper loads" { expect order_of([]).is_empty() }

test "a paper that's already in order stays as it is" {
  questions = [question("c"), question("a"), question("d", ["a", "c"]), question("b")]
  expect order_of(questions) == ["c", "a", "d", "b"]
}

test "an amendment to an amendment is settled first, and the main question last" {
  questions = [question("main", ["1"]), question("other"), question("1", ["1a"]), question("1a")]
  expect order_of(questions) == ["1a", "1", "main", "other"]
}

test "questions that one brings forward are settled as it names them, and not as they're listed" {
  expect order_of([question("main", ["B", "A"]), question("A"), question("B")])
    == ["B", "A", "main"]
  expect order_of([question("main", ["A", "B"]), question("B"), question("A")])
    == ["A", "B", "main"]
}

test "a question that's brought forward brings its own dependencies, just before it" {
  questions = [question("main", ["B", "A"]), question("A", ["a"]), question("a"), question("B")]
  expect order_of(questions) == ["B", "a", "A", "main"]
}

test "a question may name the same dependency twice" {
  expect order_of([question("b", ["a", "a"]), question("a")]) == ["a", "b"]
}

test "a repeated question is refused" {
  expect order_of([question("a"), question("b"), question("a")]) fails :repeated_question("a")
}

test "a dependency that isn't on the paper is refused" {
  expect order_of([question("a"), question("b", ["A"])]) fails :unknown_dependency("b", "A")
}

test "a circle is refused, and only the questions in it are named" {
  expect order_of([question("a", ["a"])]) fails :circular(["a"])

  questions = [
    question("x", ["a"]),
    question("a", ["b"]),
    question("b", ["c"]),
    question("c", ["a"]),
  ]
  expect order_of(questions) fails :circular(["a", "b", "c"])
}

test "of several faults, a repeated id is given first, and a circle last" {
  circle = question("c", ["c"])
  unknown = question("u", ["x", "y"])
  expect order_of([circle, unknown, question("a"), question("a")]) fails :repeated_question("a")
  expect order_of([circle, unknown]) fails :unknown_dependency("u", "x")
}

test "a refusal says what to mend" {
  expect "{PaperError.repeated_question("a")}" == "question a is on the paper more than once"
  expect "{PaperError.unknown_dependency("b", "x")}"
    == "question b depends on x, which isn't on the paper"
  expect "{PaperError.circular(["a", "b"])}"
    == "these questions depend on each other in a circle: a, b"
}

// A plain way to look for a circle: keep crossing off the questions that wait for no others.
fn has_circle(questions: [Question]) -> Bool {
  var crossed_off = Set<Text>()
  for _ in questions {
    for asked in questions {
      if asked.depends_on.all(dependency => crossed_off.has(dependency.on)) {
        crossed_off.add(asked.id)
      }
    }
  }

  crossed_off.size < questions.size
}

// Whether these are different questions, and each depends on the next, and the last on the first.
fn is_circle(ids: [Text], questions: [Question]) -> Bool {
  links = List.filled_by(ids.size, at => (ids[at], ids[(at + 1) % ids.size]))
  not ids.is_empty() and Set.of(ids).size == ids.size and links.all(((from, to)) => {
    questions.any(asked => asked.id == from and asked.depends_on.any(link => link.on == to))
  })
}

// Returns the circle that the paper is refused for, if it is.
fn circle_in(questions: [Question]) -> List<Text>? {
  _ = Paper.load(questions) catch :circular(ids) { return ids }
  none
}

// The graph library doesn't prove what it says about circles, so this stands in for that proof.
test "of all papers with four questions, just those with a circle are refused, and it's named" {
  for links in 0..65_536 {
    questions = List.filled_by(4, from => {
      targets = [0, 1, 2, 3].filter(to => (links >> (4 * from + to)) & 1 == 1)
      Question {
        id: "{from}",
        depends_on: targets.map(to => Dependency { on: "{to}", put: :regardless }),
      }
    })

    if has_circle(questions) {
      expect circle_in(questions) is some(ids) and is_circle(ids, questions)
    } else {
      expect order_of(questions).size == 4
    }
  }
}
