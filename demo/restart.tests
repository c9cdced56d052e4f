import system { FakeLog, FakeStdout }

const roll: List<Text> = ["Ann", "Bob", "Cat", "Dan", "Eve"]

fn three_questions() -> Paper {
  Paper.load([
    Question { id: "A" },
    Question { id: "B", depends_on: [Dependency { on: "A", put: :unless_agreed }] },
    Question { id: "C" },
  ])
}

fn day_of(votes: List<((Text, Text), Vote)>) -> Day {
  Day { roll, quorum: 2, chair: none, proxies: [], suspended: Set(), votes: Map.of_pairs(votes) }
}

// A is agreed, 2 to 1, B lapses, and C is inquorate.
fn published_monday() -> Past {
  day = day_of([
    (("Ann", "A"), :aye),
    (("Bob", "A"), :aye),
    (("Cat", "A"), :no),
    (("Ann", "B"), :aye),
    (("Cat", "B"), :aye),
    (("Ann", "C"), :aye),
  ])

  Past { day, published: figures_of(sit(three_questions(), none, day)) }
}

// Returns why a restart stops, or none if it goes on.
fn refusal(history: [Past]) -> Text? {
  _ = restart(three_questions(), history) catch e { return "{e}" }
  none
}

test "suspending a member after Monday changes none of Monday's results" {
  var stdout = FakeStdout.new()
  code = with Console = edit stdout, Log = FakeLog.new() { main() }
  expect code == 0
  expect stdout.out.utf8_lossy() == "A: agreed, 2 to 1\nB: lapsed, 0 to 0\nC: agreed, 2 to 0\n"
}

test "a restart stops, naming A, if Bob is now recorded as ineligible on Monday too" {
  var monday = published_monday()
  monday.day.suspended.add("Bob")
  expect refusal([monday]) == "question A isn't as it was published"
}

test "a restart needs Monday's proxies, even where the result would be the same without them" {
  paper = Paper.load([Question { id: "A" }, Question { id: "B" }])
  day = Day {
    ..day_of([(("Bob", "A"), :aye), (("Cat", "A"), :aye), (("Cat", "B"), :aye)]),
    proxies: [Proxy { member: "Ann", holder: "Bob" }],
  }

  published = Map<Text, Figures>.of_pairs([
    ("A", Figures { outcome: :agreed, ayes: 3 }),
    ("B", Figures { outcome: :inquorate, ayes: 1 }),
  ])

  expect restart(paper, [Past { day, published }]) == sit(paper, none, day)

  without = Day { ..day, proxies: [] }
  expect sit(paper, none, without).get("A")?.outcome == :agreed
  expect restart(paper, [Past { day: without, published }]) fails NotAsPublished { question: "A" }
}

type Member = Int where 0 <= it < 5
type Few = Int where 0 <= it <= 3

// A day to be, with each member's votes on the three questions.
data Draft { quorum: Few, chair: Member?, suspended: Member?, votes: [[Vote?; 3]; 5] }

fn Draft.day(self) -> Day {
  var day = Day { ..day_of([]), quorum: @quorum, chair: @chair.map(at => roll[at]) }
  if @suspended is some(at) { day.suspended.add(roll[at]) }
  for at, member in roll {
    for column, id in ["A", "B", "C"] {
      if @votes[at][column] is some(vote) { day.votes[(member, id)] = vote }
    }
  }

  day
}

// A sitting as it was held, and what's recorded of it now if that has changed.
data Kept { held: Draft, changed: Draft? }

type History = List<Kept> where it.size <= 3

// Returns the first question on which the two reports publish different things.
fn first_difference(one: Report, other: Report) -> Text? {
  three_questions().questions.map(question => question.id).first_where(id => {
    one.totals().filter(total => total.question == id)
        != other.totals().filter(total => total.question == id)
      or one.get(id)?.outcome != other.get(id)?.outcome
  })
}

test "a restart ends as an unbroken run would, or stops at the first result that has changed" (
  sittings: History,
  today: Draft,
) {
  paper = three_questions()
  var unbroken: Report? = none, again: Report? = none, changed: Text? = none
  var history = List<Past>()
  for sitting in sittings {
    day = (sitting.changed else sitting.held).day()
    published = sit(paper, unbroken, sitting.held.day())
    settled = sit(paper, again, day)
    changed = changed else first_difference(published, settled)
    history.push(Past { day, published: figures_of(published) })
    unbroken = published
    again = settled
  }

  if changed is some(id) {
    expect refusal(history) == "question {id} isn't as it was published"
  } else {
    resumed = sit(paper, restart(paper, history), today.day())
    expect first_difference(resumed, sit(paper, unbroken, today.day())) is none
  }
}

test "a restart stops at a question that's only on the paper, or only in what was published" {
  var dropped = published_monday(), added = published_monday()
  dropped.published.swap_remove("B")
  added.published["D"] = Figures { outcome: :lapsed }
  expect refusal([dropped]) == "question B isn't as it was published"
  expect refusal([added]) == "question D isn't as it was published"
}
