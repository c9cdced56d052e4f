import system { FakeLog, FakeStdout }

const roll: List<Text> = ["Ann", "Bob", "Cat", "Dan", "Eve"]

fn three_questions() -> Paper {
  Paper.load([
    Question { id: "A" },
    Question { id: "B", depends_on: [Dependency { on: "A", put: :unless_agreed }] },
    Question { id: "C" },
  ])
}

fn day_of(votes: List<((Text, Text), Vote)>) -> Day {
  Day { roll, quorum: 2, chair: none, proxies: [], suspended: Set(), votes: Map.of_pairs(votes) }
}

// A is agreed, 2 to 1, B lapses, and C is inquorate.
fn first_sitting() -> Past {
  day = day_of([
    (("Ann", "A"), :aye),
    (("Bob", "A"), :aye),
    (("Cat", "A"), :no),
    (("Ann", "B"), :aye),
    (("Cat", "B"), :aye),
    (("Ann", "C"), :aye),
  ])

  Past { day, published: figures_of(sit(three_questions(), none, day)) }
}

// Returns why a restart stops, or none if it goes on.
fn refusal(history: [Past], today: Day) -> Text? {
  _ = restart(three_questions(), history, today) catch e { return "{e}" }
  none
}

test "suspending a member after Monday changes none of Monday's results" {
  var stdout = FakeStdout.new()
  code = with Console = edit stdout, Log = FakeLog.new() { main() }
  expect code == 0
  expect stdout.out.utf8_lossy() == "A: agreed, 2 to 1\nB: lapsed, 0 to 0\nC: agreed, 2 to 0\n"
}

test "a restart stops, naming A, if Bob is now recorded as ineligible on Monday too" {
  var monday = first_sitting()
  monday.day.suspended.add("Bob")
  tuesday = Day {
    ..day_of([(("Ann", "C"), :aye), (("Dan", "C"), :aye)]),
    suspended: Set.of(["Bob"]),
  }

  expect refusal([monday], tuesday) == "question A isn't as it was published"
}
