import divisions { Dependency, Paper, PaperError, Question }

fn question(id: Str, after: [Str] = []) -> Question {
  Question { id, depends_on: after.map(on => Dependency { on, put: :regardless }) }
}

fn order_of(questions: [Question]) -> List<Text> {
  Paper.load(questions).questions.map(loaded => loaded.id)
}

test "an empty paper loads" { expect order_of([]).is_empty() }

test "a paper that's already in order stays as it is" {
  questions = [question("c"), question("a"), question("d", ["a", "c"]), question("b")]
  expect order_of(questions) == ["c", "a", "d", "b"]
}

test "an amendment to an amendment is settled first, and the main question last" {
  questions = [question("main", ["1"]), question("other"), question("1", ["1a"]), question("1a")]
  expect order_of(questions) == ["1a", "1", "main", "other"]
}

test "a question may name the same dependency twice" {
  expect order_of([question("b", ["a", "a"]), question("a")]) == ["a", "b"]
}

test "a repeated question is refused" {
  expect order_of([question("a"), question("b"), question("a")]) fails :repeated_question("a")
}

test "a dependency that isn't on the paper is refused" {
  expect order_of([question("a"), question("b", ["A"])]) fails :unknown_dependency("b", "A")
}

test "a circle is refused, and only the questions in it are named" {
  expect order_of([question("a", ["a"])]) fails :circular(["a"])

  questions = [
    question("x", ["a"]),
    question("a", ["b"]),
    question("b", ["c"]),
    question("c", ["a"]),
  ]
  expect order_of(questions) fails :circular(["a", "b", "c"])
}

test "a refusal says what to mend" {
  expect "{PaperError.repeated_question("a")}" == "question a is on the paper more than once"
  expect "{PaperError.unknown_dependency("b", "x")}"
    == "question b depends on x, which isn't on the paper"
  expect "{PaperError.circular(["a", "b"])}"
    == "these questions depend on each other in a circle: a, b"
}

// A plain way to look for a circle: keep crossing off the questions that wait for no others.
fn has_circle(questions: [Question]) -> Bool {
  var crossed_off = Set<Text>()
  for _ in questions {
    for asked in questions {
      if asked.depends_on.all(dependency => crossed_off.has(dependency.on)) {
        crossed_off.add(asked.id)
      }
    }
  }

  crossed_off.size < questions.size
}

test "of all papers with three questions, just those with a circle are refused" {
  for links in 0..512 {
    questions = List.filled_by(3, from => {
      targets = [0, 1, 2].filter(to => (links >> (3 * from + to)) & 1 == 1)
      Question {
        id: "{from}",
        depends_on: targets.map(to => Dependency { on: "{to}", put: :regardless }),
      }
    })

    if has_circle(questions) {
      expect order_of(questions) fails :circular(_)
    } else {
      expect order_of(questions).size == 3
    }
  }
}
