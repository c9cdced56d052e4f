# divisions
Some legislatures defer their late-night votes, or divisions, to a ballot paper that members fill in the next day. This Stet package counts such a paper for the clerk's office. It settles each question after those that it depends on. If an earlier result has made a question moot, that question *lapses*, and the votes on it are *set aside*, which means that they're published but not counted. A question whose votes are counted is said to be *put*.

## Settling a paper
Add the package to a program with `stet add DIR clerks/divisions`, where DIR is this folder. Load the questions, and then settle them, giving the *roll* of members' names and two *lookups*, which are functions that read your records.

```stet
import clerks/divisions { Dependency, Paper, Question, Vote }

fn main() {
  paper = Paper.load([
    Question { id: "remove" },
    Question { id: "reword", depends_on: [Dependency { on: "remove", put: :unless_agreed }] },
  ])

  votes = Map<(Text, Text), Vote>.of_pairs([(("Ann", "remove"), :aye), (("Bob", "reword"), :no)])
  suspended = Set<Text>.of(["Cat"])
  report = paper.settle(
    roll: ["Ann", "Bob", "Cat"],
    vote_of: (member, question) => votes.get((member, question)),
    is_eligible: (member, _) => not suspended.has(member),
  )

  for total in report.totals() { Console.print("{total.question}: {total.ayes} to {total.noes}") }
  for lapse in report.lapsed() { Console.print("{lapse.question} lapsed") }
  for entry in report.set_aside() { Console.print("{entry.member}'s vote was set aside") }
}
```

    remove: 1 to 0
    reword lapsed
    Bob's vote was set aside

- **The roll has to name everyone who may have recorded a vote,** eligible or not, since nobody else is looked up. A name that's on it twice is one member.
- `vote_of` returns `:aye`, `:no`, or none if the member didn't vote. `is_eligible` says whether the member may vote on that question.
- Each record is read at most once, as it's reached, so **close the ballot first.** The compiler refuses a lookup that changes your records.
- Eligibility is looked up just for a member who has a vote, whether or not the question is put. If any lookup fails, the call fails with that failure, and there's no report.

On a question that's put, each eligible member's vote is counted once, and an ineligible member's is set aside. The question is *agreed* if it has more ayes than noes, and otherwise it's *rejected*, even at 0 to 0.

Before you publish a report, check it for missed votes, as shown further down. demo/main.stet is a longer example.

## Writing the paper
### Dependencies
Each dependency names another question, and gives a *condition* on its result. A question lapses if any of its conditions isn't met.

| `put` | The other was agreed | It was rejected | It lapsed | For example |
|-|-|-|-|-|
| `:regardless` | put | put | put | A question that only has to follow the other |
| `:if_agreed` | put | lapses | lapses | A consequential amendment |
| `:if_rejected` | lapses | put | lapses | A fallback |
| `:unless_agreed` | lapses | put | put | An amendment to words that the other removes |
| `:unless_rejected` | put | lapses | put | An amendment to a clause that the other confirms |
| `:unless_lapsed` | put | put | lapses | A question that falls with the other |

### Amendments
An amendment names the one question that it `amends`, which is its *parent*, as in `Question { id: "2a", amends: "2" }`. The amendment may be agreed, be rejected or lapse, and none of those stops the parent being put.

An amendment *takes on* each of its parent's dependencies but the `:regardless` ones, including those that the parent took on, unless it already has the same one. So it lapses whenever its parent does. `paper.conditions` has the whole list for each of `paper.questions`: its own first, then its parent's, and so on upward.

- **A parent can't have a condition on its own amendment,** other than `:regardless`. The amendment would take it on and depend on itself, so the paper is refused as circular, and the refusal may name just the amendment.
- **An amendment that would wreck its parent names no parent.** The parent depends on it instead, as with `Dependency { on: "wrecker", put: :unless_agreed }`.

### The order
A question *waits for* its dependencies, its own or taken on, and for its amendments. Questions are settled as they're listed, except that one is brought forward if an earlier one waits for it. Several that are brought forward together are settled **in the paper's order,** each after those that it waits for in turn. So a paper that lists main, A, B, where main depends on B and then A, is settled A, B, main.

### Special majorities
Besides more ayes than noes, a question may need a least number of ayes, a least share of its counted votes, or both. If it falls short, it's rejected. Its amendments don't take these on.

```stet
Question { id: "main", least_ayes: 100, least_share: Share { ayes: 2, of: 3 } }
```

A share is compared exactly, so 2 to 1 meets 2/3 and not 667/1000.

### Refusals
`Paper.load` refuses a paper that has one of these faults. Of several, it gives one from the first row that applies.

| PaperError | The fault |
|-|-|
| `:repeated_question(id)` | An id is on the paper more than once |
| `:invalid_share(question)` | Its share a/b doesn't have 0 < a ≤ b |
| `:unknown_dependency(question, on)`, `:unknown_parent(question, parent)` | A dependency or a parent isn't on the paper |
| `:circular(ids)` | Each of these waits for the next, and the last for the first |
| `:impossible_conditions(question, on)` | The question's conditions on one other, its own and taken on together, allow none of agreed, rejected and lapsed. The one that's named has no parent with this fault |

**An impossibility that runs through several other questions isn't looked for.** If B is put only if A is agreed, and C only if A is rejected and B is agreed, the paper is accepted, and C always lapses.

## Sittings
A *sitting* is one day's voting, with its own roll and rules. `settle` has no quorum, chair or proxies, so to use those, call `settle_at` with a Sitting in place of the roll.

```stet
first = paper.settle_at(Sitting(roll, quorum: 40, chair: "Eve"), vote_of, is_eligible)
```

### The quorum
The *quorum* is the fewest counted votes that can decide a question, leaving out the chair's. A question that's put with fewer is *inquorate*. Its totals are published, but it's neither agreed nor rejected.

A question that waits for an inquorate one is *held*, and so is any that waits for a held one. That's so whatever its conditions, even if one has already failed. A held question isn't put, and every vote on it is set aside. Inquorate and held questions are *open*, and all others are *final*.

**Every Sitting states its quorum,** which may be 0, and the compiler refuses one that doesn't. A quorum is a `Size`, like `least_ayes`, so it can't be negative. Check a number from outside with `Size.of(n)`, or a negative one panics.

### The chair
A sitting may have a chair, and `Sitting(…)` fails with UnknownChair if they aren't on the roll. An eligible chair's vote is counted only as a *casting vote*, which is when the question is put, has its quorum and is tied without it, even at 0 to 0. Otherwise it's set aside. Any majority is judged after the casting vote.

### Proxies
A member on leave may give their *proxy* to another, the *holder*, who then votes for them. One holder may hold several. `with_proxies` takes the office's *register* of proxies, and returns the sitting with just those.

```stet
import clerks/divisions { Paper, Proxy, Question, Sitting, Vote }

fn main() {
  register = [Proxy { member: "Dan", holder: "Ann" }]
  votes = Map<(Text, Text), Vote>.of_pairs([(("Ann", "A"), :aye)])
  report = Paper.load([Question { id: "A" }]).settle_at(
    Sitting(["Ann", "Bob", "Cat", "Dan"], quorum: 0).with_proxies(register),
    vote_of: (member, question) => votes.get((member, question)),
    is_eligible: (_, _) => true,
  )

  for ballot in report.divisions[0].counted {
    by = if ballot.cast_by is some(holder) { ", cast by {holder}" } else { "" }
    Console.print("{ballot.member}: {ballot.vote.name}{by}")
  }
}
```

    Ann: aye
    Dan: aye, cast by Ann

- A holder's vote is their own, and is also cast for each member whose proxy they hold. A holder who records no vote on a question, or is ineligible on it, casts none. A proxy isn't passed on.
- A proxy vote is listed in the member's name, with the holder in `cast_by`. It's counted or set aside as the member's own would be, so it counts toward the quorum, a tie and a special majority. The chair may give a proxy too, and that vote can only be a casting vote.
- **A member's own recorded vote stands,** and then no proxy vote is cast for them on that question. So don't copy proxy votes into your records.
- **The member has to be eligible too,** so `is_eligible` shouldn't be false just because they're on leave.

`with_proxies` fails with InvalidProxy unless each line has two different people on the roll, and its holder isn't the chair. It also fails if a member is listed with two different holders, and then `has_several_holders` is true. The same line twice is one proxy. Of several members with invalid proxies, it names the one who first appears as a line's member. The register's order changes nothing else.

## Reading the report
A report lists the questions in the order that they were settled, and each question's votes in the order of its sitting's roll.

| The report's | Has |
|-|-|
| `totals()` | For each question that was put, the ayes and the noes, `is_agreed`, `is_inquorate` and `has_casting_vote`. If it's neither agreed nor inquorate, it was rejected |
| `lapsed()` | Each lapsed question, with the dependencies that weren't met, in the order of its conditions. One that the question itself lists twice is named twice |
| `held()` | Each held question, with the open ones that it directly waits for, once each and in the report's order |
| `set_aside()` | Each vote that was looked up or cast by proxy and wasn't counted, with the first reason that applies: `:question_held` or `:question_lapsed`, `:member_ineligible`, `:casting_vote_not_needed` |
| `divisions`, `get(id)` | Each question's full result, including whose votes were counted |
| `unfinished` | The paper, if any question is open, and otherwise none |

## Later sittings
`report.resume(sitting, vote_of, is_eligible)` returns a new report of the whole paper, in the same order, which can be resumed in turn.
- Final results stand, with all their votes, and nothing about them is looked up. So **hand out only the open questions.**
- Open questions are settled afresh, by that day's votes and rules alone. A later sitting takes nothing over from an earlier one, so give it its own quorum, chair and proxies.
- **Keep the earlier report,** since it's the only one with an open question's earlier votes, even if that question then lapses.

## Checking for missed votes
A vote is in no report if its member isn't on the roll, its id isn't on the paper, or its question was already final. So **check each sitting before you publish it.** `missed_votes` takes that day's records alone, as a Map from a member and an id to a vote. It returns each one that the sitting neither counted nor set aside, in the Map's order.

At a first sitting, its argument `earlier` is none. After `resume`, it has to be **the report that was resumed,** or a vote that repeats an earlier day's is hidden. A Map holds one vote for each member and id, so **if your records can have two, look for those yourself.**

Here Rob isn't on the roll, and one of Monday's ids has a stray space. On Tuesday, Bob votes again on a final question.

```stet
import clerks/divisions { Paper, Question, Report, Sitting, Vote }

fn print_missed(report: Report, votes: Map<(Text, Text), Vote>, earlier: Report?) {
  for missed in report.missed_votes(votes, earlier) {
    Console.print("the vote by '{missed.member}' on '{missed.question}' was missed")
  }
}

fn main() {
  roll: List<Text> = ["Ann", "Bob", "Cat"]
  monday = Map<(Text, Text), Vote>.of_pairs([
    (("Ann", "A"), :aye),
    (("Bob", "A"), :aye),
    (("Rob", "A"), :no),
    (("Cat", "A "), :aye),
  ])

  first = Paper.load([Question { id: "A" }, Question { id: "B" }]).settle_at(
    Sitting(roll, quorum: 2),
    vote_of: (member, question) => monday.get((member, question)),
    is_eligible: (_, _) => true,
  )

  print_missed(first, monday, earlier: none)
  for division in first.divisions {
    if not division.outcome.is_final { Console.print("hand out {division.question}") }
  }

  tuesday = Map<(Text, Text), Vote>.of_pairs([(("Bob", "A"), :aye), (("Bob", "B"), :no)])
  second = first.resume(
    Sitting(roll, quorum: 2),
    vote_of: (member, question) => tuesday.get((member, question)),
    is_eligible: (_, _) => true,
  )

  print_missed(second, tuesday, earlier: first)
}
```

    the vote by 'Rob' on 'A' was missed
    the vote by 'Cat' on 'A ' was missed
    hand out B
    the vote by 'Bob' on 'A' was missed

## Restarting between sittings
The package has no format for saving a report. If your program stops between sittings, it has to settle the earlier ones again, and that can reverse a published result if anything that they went by has changed.
- **Keep each day's eligibility, roll, quorum, chair and proxies with its votes,** and keep the paper. Never settle an earlier day by today's list of suspended members.
- **Compare each earlier sitting with what was published,** and stop before resuming if any total or result differs.

Here Bob is suspended after Monday. This is demo/restart.stet.

```stet
import clerks/divisions { Dependency, Outcome, Paper, Proxy, Question, Report, Sitting, Vote }

// All that a sitting went by, as it stood on that day.
data Day {
  roll: List<Text>,
  quorum: Size,
  chair: Text?,
  proxies: List<Proxy>,
  suspended: Set<Text>,
  votes: Map<(Text, Text), Vote>,
}

data Figures { outcome: Outcome, ayes: Size = 0, noes: Size = 0, has_casting_vote: Bool = false }

// An earlier sitting, and what was published after it about each question on the paper.
data Past { day: Day, published: Map<Text, Figures> }

data NotAsPublished { question: Text }

NotAsPublished is Shown {
  fn text(self) -> Text { "question {@question} isn't as it was published" }
}

fn sit(paper: Paper, earlier: Report?, day: Day) -> Report {
  sitting = Sitting(day.roll, day.quorum, day.chair).with_proxies(day.proxies)
  report = earlier else return paper.settle_at(
    sitting,
    vote_of: (member, question) => day.votes.get((member, question)),
    is_eligible: (member, _) => not day.suspended.has(member),
  )

  report.resume(
    sitting,
    vote_of: (member, question) => day.votes.get((member, question)),
    is_eligible: (member, _) => not day.suspended.has(member),
  )
}

fn figures_of(report: Report) -> Map<Text, Figures> {
  Map.of(report.divisions, division => {
    figures = Figures {
      outcome: division.outcome,
      ayes: division.ayes,
      noes: division.noes,
      has_casting_vote: division.has_casting_vote,
    }

    (division.question, figures)
  })
}

// Settles each earlier sitting again, and returns the last report if all match what was published.
fn restart(paper: Paper, history: [Past]) -> Report? {
  var earlier: Report? = none
  for past in history {
    report = sit(paper, earlier, past.day)
    again = figures_of(report)
    for question in again.keys() + past.published.keys() {
      if again.get(question) != past.published.get(question) { fail NotAsPublished { question } }
    }

    earlier = report
  }

  earlier
}

fn main() {
  paper = Paper.load([
    Question { id: "A" },
    Question { id: "B", depends_on: [Dependency { on: "A", put: :unless_agreed }] },
    Question { id: "C" },
  ])

  monday = Day {
    roll: ["Ann", "Bob", "Cat", "Dan", "Eve"],
    quorum: 2,
    chair: none,
    proxies: [],
    suspended: Set(),
    votes: Map.of_pairs([
      (("Ann", "A"), :aye),
      (("Bob", "A"), :aye),
      (("Cat", "A"), :no),
      (("Ann", "B"), :aye),
      (("Cat", "B"), :aye),
      (("Ann", "C"), :aye),
    ]),
  }

  published = Map<Text, Figures>.of_pairs([
    ("A", Figures { outcome: :agreed, ayes: 2, noes: 1 }),
    ("B", Figures { outcome: :lapsed }),
    ("C", Figures { outcome: :inquorate, ayes: 1 }),
  ])

  tuesday = Day {
    roll: ["Ann", "Bob", "Cat", "Dan", "Eve"],
    quorum: 2,
    chair: none,
    proxies: [],
    suspended: Set.of(["Bob"]),
    votes: Map.of_pairs([(("Ann", "C"), :aye), (("Dan", "C"), :aye)]),
  }

  earlier = restart(paper, [Past { day: monday, published }])
  report = sit(paper, earlier, tuesday)
  for missed in report.missed_votes(tuesday.votes, earlier) {
    Console.print("the vote by '{missed.member}' on '{missed.question}' was missed")
  }

  for id, figures in figures_of(report) {
    Console.print("{id}: {figures.outcome.name}, {figures.ayes} to {figures.noes}")
  }
}
```

    A: agreed, 2 to 1
    B: lapsed, 0 to 0
    C: agreed, 2 to 0

If Monday's `suspended` had Bob too, it would stop with "question A isn't as it was published", naming the first such question in the report's order. A change that leaves every total and result as it was, such as two members' votes being swapped, isn't noticed.

## What's proved
Stet's prover has checked these for all papers, rolls and votes, by the rules above.
- **Loading.** A paper with a fault is never accepted, and a refusal names a true fault. A loaded paper has just the questions that were given, each with the right conditions and after all that it waits for.
- **Results.** Each question gets one result, and is held, lapses, is inquorate or is agreed exactly when it should be. An amendment lapses whenever its parent does.
- **Votes.** At the sitting that last settled a question, each vote that's looked up or cast by proxy is counted or set aside once, just as it should be, and none is made up. A question's ayes plus its noes equal its counted votes.
- **Sittings.** A chair or a register is refused exactly when it should be, and InvalidProxy names the right member. Exactly the right proxy votes are cast, each the very vote that its holder recorded.
- **The report.** It has just what "Reading the report" says, in the order that's given there. `resume` never changes a final result or its votes.
- **Missed votes.** Given the right `earlier`, the check names each vote that was missed, and no other.
- **Failures.** `settle`, `settle_at` and `resume` fail exactly when a lookup that they need fails. They never panic, however large the paper, the roll or a share's numbers, unless they run out of memory.

The proofs are for lookups whose records don't change during the call, though those may hold any answers, and may fail to be read (proved.stet). They rely on the claims of Stet's graph library, which orders the questions.

That library doesn't prove that a circle which it reports is one. So `Paper.load` **checks a circle each time that it names one,** and would panic if a link were missing. The proofs that a refusal is true, and that a paper with no fault is never refused, rest on that check.

## What's only tested
- That the check on a circle never panics, and that a circle names no question twice.
- The order of questions that don't wait for each other.
- Which of several faults a paper is refused for, and the wording of any refusal. It's proved only that nothing but a repeated id comes before an invalid share, and that impossible conditions come last and are put down to the right question.
- Lookups that read through a port, as from a database, even if its answers keep changing.
- That each record is read at most once.
- That `missed_votes` names each vote once, in the Map's order.
- That the whole report is the same for any order of the register. It's proved that the order changes neither its acceptance nor anyone's holder.
- That the compiler refuses a lookup that changes your records, a negative quorum or number of ayes, and a sitting that doesn't state its quorum.
- The restart, and that each whole program on this page prints what's shown.

Reports on generated papers are also compared with a plain model, over as many as six sittings.

## Limits
- `Paper.load` isn't proved never to panic. It does panic if a paper has over 2^30 questions, or over 2^30 parents and dependencies in all, counting those taken on.
- A paper with 1,000 questions and 3,000 members is settled in about a second, even if half of them vote by proxy, and checked for missed votes in about another.
- Each amendment keeps a copy of the conditions that it takes on, so a chain of amendments that each add one takes time and memory by the square of its length. A chain of 1,000 takes under half a second.
