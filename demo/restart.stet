// An office's program restarts between two sittings. README.md shows this file.
import divisions { Dependency, Outcome, Paper, Proxy, Question, Report, Sitting, Vote }

// All that a sitting went by, as it stood on that day.
data Day {
  roll: List<Text>,
  quorum: Size,
  chair: Text?,
  proxies: List<Proxy>,
  suspended: Set<Text>,
  votes: Map<(Text, Text), Vote>,
}

data Figures { outcome: Outcome, ayes: Size = 0, noes: Size = 0, has_casting_vote: Bool = false }

// An earlier sitting, and what was published after it about each question on the paper.
data Past { day: Day, published: Map<Text, Figures> }

data NotAsPublished { question: Text }

NotAsPublished is Shown {
  fn text(self) -> Text { "question {@question} isn't as it was published" }
}

fn sit(paper: Paper, earlier: Report?, day: Day) -> Report {
  sitting = Sitting(day.roll, day.quorum, day.chair).with_proxies(day.proxies)
  report = earlier else return paper.settle_at(
    sitting,
    vote_of: (member, question) => day.votes.get((member, question)),
    is_eligible: (member, _) => not day.suspended.has(member),
  )

  report.resume(
    sitting,
    vote_of: (member, question) => day.votes.get((member, question)),
    is_eligible: (member, _) => not day.suspended.has(member),
  )
}

fn figures_of(report: Report) -> Map<Text, Figures> {
  Map.of(report.divisions, division => {
    figures = Figures {
      outcome: division.outcome,
      ayes: division.ayes,
      noes: division.noes,
      has_casting_vote: division.has_casting_vote,
    }

    (division.question, figures)
  })
}

// Settles each earlier sitting again, and returns the last report if all match what was published.
fn restart(paper: Paper, history: [Past]) -> Report? {
  var earlier: Report? = none
  for past in history {
    report = sit(paper, earlier, past.day)
    again = figures_of(report)
    for question in again.keys() + past.published.keys() {
      if again.get(question) != past.published.get(question) { fail NotAsPublished { question } }
    }

    earlier = report
  }

  earlier
}

fn main() {
  paper = Paper.load([
    Question { id: "A" },
    Question { id: "B", depends_on: [Dependency { on: "A", put: :unless_agreed }] },
    Question { id: "C" },
  ])

  monday = Day {
    roll: ["Ann", "Bob", "Cat", "Dan", "Eve"],
    quorum: 2,
    chair: none,
    proxies: [],
    suspended: Set(),
    votes: Map.of_pairs([
      (("Ann", "A"), :aye),
      (("Bob", "A"), :aye),
      (("Cat", "A"), :no),
      (("Ann", "B"), :aye),
      (("Cat", "B"), :aye),
      (("Ann", "C"), :aye),
    ]),
  }

  published = Map<Text, Figures>.of_pairs([
    ("A", Figures { outcome: :agreed, ayes: 2, noes: 1 }),
    ("B", Figures { outcome: :lapsed }),
    ("C", Figures { outcome: :inquorate, ayes: 1 }),
  ])

  tuesday = Day {
    roll: ["Ann", "Bob", "Cat", "Dan", "Eve"],
    quorum: 2,
    chair: none,
    proxies: [],
    suspended: Set.of(["Bob"]),
    votes: Map.of_pairs([(("Ann", "C"), :aye), (("Dan", "C"), :aye)]),
  }

  earlier = restart(paper, [Past { day: monday, published }])
  report = sit(paper, earlier, tuesday)
  for missed in report.missed_votes(tuesday.votes, earlier) {
    Console.print("the vote by '{missed.member}' on '{missed.question}' was missed")
  }

  for id, figures in figures_of(report) {
    Console.print("{id}: {figures.outcome.name}, {figures.ayes} to {figures.noes}")
  }
}
