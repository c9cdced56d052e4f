# divisions
A Stet package that settles a deferred-division ballot paper in dependency order. A question that an earlier result has made moot lapses, and the votes on it are set aside. You give it the day's questions, the roll of members and two lookups, and get back the totals, the lapsed questions and the set-aside record. A sitting may have a quorum, a chair and proxies, a question may need a special majority, and a paper that's left unfinished can be resumed.

Add it to a program with `stet add DIR clerks/divisions`, where DIR is this folder.

```stet
import clerks/divisions { Dependency, Paper, Question, Vote }

fn main() {
  paper = Paper.load([
    Question { id: "remove" },
    Question { id: "reword", depends_on: [Dependency { on: "remove", put: :unless_agreed }] },
  ])

  votes = Map<(Text, Text), Vote>.of_pairs([(("Ann", "remove"), :aye), (("Bob", "reword"), :no)])
  suspended = Set<Text>.of(["Cat"])
  report = paper.settle(
    roll: ["Ann", "Bob", "Cat"],
    vote_of: (member, question) => votes.get((member, question)),
    is_eligible: (member, _) => not suspended.has(member),
  )

  for total in report.totals() { Console.print("{total.question}: {total.ayes} to {total.noes}") }
  for lapse in report.lapsed() { Console.print("{lapse.question} lapsed") }
  for entry in report.set_aside() { Console.print("{entry.member}'s vote was set aside") }
}
```

    remove: 1 to 0
    reword lapsed
    Bob's vote was set aside

demo/main.stet is a longer example, with an amendment to an amendment, an inquorate amendment, and a second sitting that finishes the paper.

## The paper
Questions are settled as they're listed, except that one is brought forward if an earlier one waits for it. A question waits for its dependencies and its amendments. If it brings several forward, they're settled **in the paper's order,** each after those that it waits for in turn. So a paper that lists main, A, B, where main depends on B and then A, is settled A, B, main.

Each dependency says when its question is `put`. Once all that it waits for are final, the question lapses if any of its conditions isn't met. Until then it's held.

| `put` | The other was agreed | It was rejected | It lapsed | For example |
|-|-|-|-|-|
| `:regardless` | put | put | put | A question that only has to follow the other |
| `:if_agreed` | put | lapses | lapses | A consequential amendment |
| `:if_rejected` | lapses | put | lapses | A fallback |
| `:unless_agreed` | lapses | put | put | An amendment to words that the other removes |
| `:unless_rejected` | put | lapses | put | An amendment to a clause that the other confirms |
| `:unless_lapsed` | put | put | lapses | A question that falls with the other |

### Amendments
A question may name one parent, which it `amends`. Here, if 1 is agreed, then 2 lapses and so does 2a.

```stet
Paper.load([
  Question { id: "main" },
  Question { id: "1", amends: "main" },
  Question { id: "2", amends: "main", depends_on: [Dependency { on: "1", put: :unless_agreed }] },
  Question { id: "2a", amends: "2" },
])
```

- An amendment is settled before its parent, and its final result doesn't stop the parent being put.
- It takes on each of its parent's dependencies but the `:regardless` ones, including those that the parent took on, unless it already has the same one. They work like its own, so it lapses whenever its parent does. A question that names no parent takes on nothing.
- A lapse names its own unmet dependencies first, then its parent's, and so on upward. `paper.conditions` has that whole list for each of `paper.questions`.
- **A parent can't have a condition on its own amendment,** other than `:regardless`. The amendment would take it on and wait for itself, so the paper is refused for a circle, which may name just the amendment.
- **An amendment that would wreck its parent names no parent,** and the parent depends on it, as with `Dependency { on: "wrecker", put: :unless_agreed }`.

### Special majorities
A question always needs more ayes than noes. It may also need a least number of ayes, a least share of its counted votes, or both.

```stet
Question { id: "main", least_ayes: 100, least_share: Share { ayes: 2, of: 3 } }
```

A share is compared exactly, so 2 to 1 meets 2/3 and not 667/1000. All this is judged after any casting vote. A question that has its quorum but falls short is rejected, and conditions on it see it so. An amendment doesn't take on its parent's majority.

### Refusals
`Paper.load` fails with a PaperError. Of several faults, it gives one from the first row that applies.

| PaperError | The fault |
|-|-|
| `:repeated_question(id)` | An id is on the paper more than once |
| `:invalid_share(question)` | Its share a/b doesn't have 0 < a ≤ b |
| `:unknown_dependency(question, on)`, `:unknown_parent(question, parent)` | A dependency or a parent isn't on the paper |
| `:circular(ids)` | Each of these waits for the next, and the last for the first |
| `:impossible_conditions(question, on)` | The question's conditions on one other, its own and taken on together, allow none of agreed, rejected and lapsed. The one that's named has no parent with this fault |

**An impossibility that runs through several other questions isn't looked for.** If B is put only if A is agreed, and C only if A is rejected and B is agreed, the paper is accepted, and C always lapses.

## The votes
`paper.settle(roll, vote_of, is_eligible)` returns a Report, for a sitting with no quorum, chair or proxies.
- The roll has to name **everyone who may have recorded a vote,** eligible or not, since nobody else is looked up. Anyone else's vote is left out of the report, so check for that as shown below. A name that's on it twice is one member.
- `vote_of(member, question)` returns `:aye`, `:no`, or none if the member didn't vote. `is_eligible(member, question)` can differ from one question to the next.
- The lookups may read your records, but the compiler refuses one that changes them. If one fails, `settle` fails with the same failure, and there's no report.
- Each record is read once, as `settle` comes to it, so close the ballot first.
- A question that's put is agreed if it has its majority, so a tie is rejected.

| The report's | Has |
|-|-|
| `totals()` | For each question that was put, the ayes and the noes, `is_agreed`, `is_inquorate` and `has_casting_vote`. If it's neither agreed nor inquorate, it was rejected |
| `lapsed()` | Each lapsed question, with the dependencies that weren't met |
| `held()` | Each held question, with the open ones that it directly waits for, once each and in the report's order |
| `set_aside()` | Each vote that was looked up or cast by proxy and wasn't counted, with the first reason that applies: `:question_held` or `:question_lapsed`, `:member_ineligible`, `:casting_vote_not_needed` |
| `divisions`, `get(id)` | Each question's full result, including whose votes were counted |
| `unfinished` | The paper, if any question is open, and otherwise none |

### Checking for missed votes
Only the roll's members and the paper's ids are looked up, so **check each sitting before you publish it.** `missed_votes` takes that sitting's records, as a Map from a member and an id to a vote. It returns each vote that the sitting neither counted nor set aside, in the Map's order.

```stet
import clerks/divisions { Paper, Question, Vote }

fn main() {
  votes = Map<(Text, Text), Vote>.of_pairs([
    (("Ann", "A"), :aye),
    (("Rob", "A"), :no),
    (("Bob", "A "), :aye),
  ])

  report = Paper.load([Question { id: "A" }]).settle(
    roll: ["Ann", "Bob", "Cat"],
    vote_of: (member, question) => votes.get((member, question)),
    is_eligible: (_, _) => true,
  )

  for missed in report.missed_votes(votes, earlier: none) {
    Console.print("the vote by '{missed.member}' on '{missed.question}' was missed")
  }
}
```

    the vote by 'Rob' on 'A' was missed
    the vote by 'Bob' on 'A ' was missed

At a first sitting, `earlier` is none. After `resume`, give it that day's records alone, and **the report that was resumed** as `earlier`. Then it also names each vote on a question that was already final, even if the member voted the same way before.

## Quorum, chair and later sittings
A Sitting is a roll with a quorum, and may have a chair. `settle_at` and `resume` use the roll and the lookups as `settle` does.

```stet
first = paper.settle_at(Sitting(roll, quorum: 40, chair: "Eve"), vote_of, is_eligible)
second = first.resume(Sitting(later_roll, quorum: 40), later_vote_of, later_is_eligible)
```

- **Every Sitting states its quorum,** which may be 0. The compiler refuses one that doesn't, and a later sitting takes nothing over from an earlier one.
- `Sitting(…)` fails with UnknownChair if the chair isn't on the roll. A quorum is a `Size`, like `least_ayes`, so it can't be negative. Check a number from outside with `Size.of(n)`, or a negative one panics.
- A question that's put is **inquorate** if fewer votes are counted than the quorum, which neither the chair nor an ineligible member helps to make. Its totals are published, but it's neither agreed nor rejected.
- The chair's vote is counted only as a **casting vote**: the chair is eligible, the question is put and has its quorum, and the other counted votes are tied, 0 to 0 too. Otherwise it's set aside.
- Agreed, rejected and lapsed are **final**. Inquorate and held are **open**.
- A question that waits for an open one is **held**, whatever its condition, and even if another of its conditions has already failed. So an open amendment holds its parent. A held question has no totals, and every vote on it is set aside.

`resume` returns a new report of the whole paper, in the same order, which can be resumed in turn.
- Final results stand, with their counted and set-aside votes, and nothing about them is looked up.
- Open questions are taken afresh, from that day's votes and proxies alone. **Keep the earlier report,** since it's the only one with their earlier votes.

**Hand out only the open questions** at a later sitting, since a vote on a final one is in no report. Here they're listed, and Bob votes on a final one anyway:

```stet
import clerks/divisions { Paper, Question, Sitting, Vote }

fn main() {
  roll: List<Text> = ["Ann", "Bob", "Cat"]
  monday = Map<(Text, Text), Vote>.of_pairs([(("Ann", "A"), :aye), (("Bob", "A"), :aye)])
  first = Paper.load([Question { id: "A" }, Question { id: "B" }]).settle_at(
    Sitting(roll, quorum: 2),
    vote_of: (member, question) => monday.get((member, question)),
    is_eligible: (_, _) => true,
  )

  for division in first.divisions {
    if not division.outcome.is_final { Console.print("hand out {division.question}") }
  }

  tuesday = Map<(Text, Text), Vote>.of_pairs([(("Bob", "A"), :aye), (("Bob", "B"), :no)])
  second = first.resume(
    Sitting(roll, quorum: 2),
    vote_of: (member, question) => tuesday.get((member, question)),
    is_eligible: (_, _) => true,
  )

  for missed in second.missed_votes(tuesday, earlier: first) {
    Console.print("the vote by '{missed.member}' on '{missed.question}' was missed")
  }
}
```

    hand out B
    the vote by 'Bob' on 'A' was missed

### Restarting between sittings
The package has no format for saving a report. If your program stops between sittings, it has to settle the earlier ones again, and that can reverse a published result if anything that they went by has changed.
- **Keep each day's eligibility, roll, quorum, chair and proxies with its votes,** and keep the paper. Never settle an earlier day by today's list of suspended members.
- **Compare each earlier sitting with what was published,** and stop before resuming if any total or result differs.

Here Bob is suspended after Monday. This is demo/restart.stet.

```stet
import clerks/divisions { Dependency, Outcome, Paper, Proxy, Question, Report, Sitting, Vote }

// All that a sitting went by, as it stood on that day.
data Day {
  roll: List<Text>,
  quorum: Size,
  chair: Text?,
  proxies: List<Proxy>,
  suspended: Set<Text>,
  votes: Map<(Text, Text), Vote>,
}

data Figures { outcome: Outcome, ayes: Size = 0, noes: Size = 0, has_casting_vote: Bool = false }

// An earlier sitting, and what was published after it about each question on the paper.
data Past { day: Day, published: Map<Text, Figures> }

data NotAsPublished { question: Text }

NotAsPublished is Shown {
  fn text(self) -> Text { "question {@question} isn't as it was published" }
}

fn sit(paper: Paper, earlier: Report?, day: Day) -> Report {
  sitting = Sitting(day.roll, day.quorum, day.chair).with_proxies(day.proxies)
  report = earlier else return paper.settle_at(
    sitting,
    vote_of: (member, question) => day.votes.get((member, question)),
    is_eligible: (member, _) => not day.suspended.has(member),
  )

  report.resume(
    sitting,
    vote_of: (member, question) => day.votes.get((member, question)),
    is_eligible: (member, _) => not day.suspended.has(member),
  )
}

fn figures_of(report: Report) -> Map<Text, Figures> {
  Map.of(report.divisions, division => {
    figures = Figures {
      outcome: division.outcome,
      ayes: division.ayes,
      noes: division.noes,
      has_casting_vote: division.has_casting_vote,
    }

    (division.question, figures)
  })
}

// Settles each earlier sitting again, and returns the last report if all match what was published.
fn restart(paper: Paper, history: [Past]) -> Report? {
  var earlier: Report? = none
  for past in history {
    report = sit(paper, earlier, past.day)
    again = figures_of(report)
    for question in again.keys() + past.published.keys() {
      if again.get(question) != past.published.get(question) { fail NotAsPublished { question } }
    }

    earlier = report
  }

  earlier
}

fn main() {
  paper = Paper.load([
    Question { id: "A" },
    Question { id: "B", depends_on: [Dependency { on: "A", put: :unless_agreed }] },
    Question { id: "C" },
  ])

  monday = Day {
    roll: ["Ann", "Bob", "Cat", "Dan", "Eve"],
    quorum: 2,
    chair: none,
    proxies: [],
    suspended: Set(),
    votes: Map.of_pairs([
      (("Ann", "A"), :aye),
      (("Bob", "A"), :aye),
      (("Cat", "A"), :no),
      (("Ann", "B"), :aye),
      (("Cat", "B"), :aye),
      (("Ann", "C"), :aye),
    ]),
  }

  published = Map<Text, Figures>.of_pairs([
    ("A", Figures { outcome: :agreed, ayes: 2, noes: 1 }),
    ("B", Figures { outcome: :lapsed }),
    ("C", Figures { outcome: :inquorate, ayes: 1 }),
  ])

  tuesday = Day {
    roll: ["Ann", "Bob", "Cat", "Dan", "Eve"],
    quorum: 2,
    chair: none,
    proxies: [],
    suspended: Set.of(["Bob"]),
    votes: Map.of_pairs([(("Ann", "C"), :aye), (("Dan", "C"), :aye)]),
  }

  earlier = restart(paper, [Past { day: monday, published }])
  report = sit(paper, earlier, tuesday)
  for missed in report.missed_votes(tuesday.votes, earlier) {
    Console.print("the vote by '{missed.member}' on '{missed.question}' was missed")
  }

  for id, figures in figures_of(report) {
    Console.print("{id}: {figures.outcome.name}, {figures.ayes} to {figures.noes}")
  }
}
```

    A: agreed, 2 to 1
    B: lapsed, 0 to 0
    C: agreed, 2 to 0

If Monday's `suspended` had Bob too, it would stop with "question A isn't as it was published", naming the first such question in the report's order. A change that leaves every total and result as it was, such as two members' votes being swapped, isn't noticed.

## Proxies
A member on leave may have another vote for them. `with_proxies` takes the office's register as it is, a list of lines that each have a member and a holder, and returns the sitting with just those proxies. One holder may hold several. Here Ann holds Dan's:

```stet
import clerks/divisions { Paper, Proxy, Question, Sitting, Vote }

fn main() {
  register = [Proxy { member: "Dan", holder: "Ann" }]
  votes = Map<(Text, Text), Vote>.of_pairs([(("Ann", "A"), :aye)])
  report = Paper.load([Question { id: "A" }]).settle_at(
    Sitting(["Ann", "Bob", "Cat", "Dan"], quorum: 0).with_proxies(register),
    vote_of: (member, question) => votes.get((member, question)),
    is_eligible: (_, _) => true,
  )

  for ballot in report.divisions[0].counted {
    by = if ballot.cast_by is some(holder) { ", cast by {holder}" } else { "" }
    Console.print("{ballot.member}: {ballot.vote.name}{by}")
  }
}
```

    Ann: aye
    Dan: aye, cast by Ann

- A holder's vote is their own, and is also cast for each member whose proxy they hold. A holder who records no vote on a question, or is ineligible on it, casts none. A proxy isn't passed on.
- A proxy vote is listed in the member's name, at their place on the roll, with the holder in `cast_by`, whether it's counted or set aside. It counts toward the quorum, a tie and a special majority.
- **A member's own recorded vote stands,** and then no proxy vote is cast for them on that question. So don't copy proxy votes into your records.
- **The member has to be eligible too,** or the proxy vote is set aside. So `is_eligible` shouldn't be false just because they're on leave.
- The chair may give a proxy, and that vote is counted only as a casting vote.
- `with_proxies` fails with InvalidProxy unless the member and the holder are two different people on the roll, and the holder isn't the chair. It also fails if a member is listed with two different holders, and then `has_several_holders` is true. The same line twice is one proxy.
- InvalidProxy names the member, or of several, the one who first appears as a line's member. The register's order changes nothing else.
- Proxies belong to one sitting, so give a later one its own. Final results keep their proxy votes.

## What's proved
About the paper:
- A loaded paper has just the questions that were given. Each is settled once, before its parent and after every question that its conditions name.
- A question's conditions are its own dependencies and then just those that it takes on, in the order given under "Amendments".
- A paper with a repeated id, an invalid share, an unknown dependency or parent, a circle or impossible conditions is never accepted.
- If a paper is refused for anything but a circle, it has the very fault that's named. Circles are covered under "Checked at run time".
- A paper with an invalid share is refused for that, or for a repeated id.
- A paper is refused for impossible conditions only if it has no other kind of fault. The question that's named never has a parent whose conditions are impossible too.

About holds and lapses, in every report:
- A question is held exactly when one that it waits for is open. So none is final, or even put, while one that it waits for is open.
- A question that isn't held lapses exactly when an earlier result doesn't meet one of its conditions, its own or taken on.
- An amendment lapses whenever its parent lapses.
- `lapsed()` lists each lapsed question, with just the dependencies that weren't met, in the order of its conditions.
- `held()` lists each held question, with just the open ones that it directly waits for, once each and in the report's order.
- `settle` leaves no question open.

About the votes on each question. These go by the sitting that last took it up, with that day's votes, roll, quorum, chair and proxies:
- A member has a proxy vote exactly when they recorded no vote, and their holder is eligible and recorded one. It's the very vote that the holder recorded on that question, and names that holder, whether it's counted or set aside. Below, it's treated as the member's vote.
- Any other vote is the one that its member recorded, and names no holder. So with no proxies, the report has only the members' own votes.
- A question is inquorate exactly when it's put and fewer votes are counted than the quorum, leaving out the chair's. It's agreed exactly when it's put and has its quorum and its majority.
- Nothing is counted on a lapsed or held question, and every vote on it is in the set-aside record.
- On any other question, each eligible member who voted, other than the chair, is counted once, on the side of their vote. So is an eligible chair who voted, exactly when the others make a quorum and are tied. Nothing else is counted, and the other votes are set aside.
- A question's ayes plus its noes equal its counted votes. `totals()` gives those figures, the decision, and whether the chair's vote was counted.
- Each vote in the set-aside record was really recorded or cast by proxy, is there once, and has a true reason.
- A question's counted votes are in the order of the roll, and so are its set-aside votes. `set_aside()` lists them question by question.

About the check for missed votes, if it's given the right `earlier`:
- `missed_votes` names each recorded vote that the sitting neither counted nor set aside, and no other. A proxy vote, a vote on the other side, or an earlier day's vote on a final question is never taken for it.
- If the lookup read the same records, those are exactly the votes by someone who isn't on the roll, under an id that isn't on the paper, or on a question that was already final.

About the calls:
- `resume` returns a report of the same paper in the same order, never changes a final result or its votes, and takes each open question afresh.
- `Sitting(…)` fails exactly when its chair isn't on its roll.
- `with_proxies` fails exactly when a line is invalid or a member is listed with two holders. It names the first such member to have a line, and says truly whether they have several holders. Otherwise the sitting has just the register's proxies, and the same roll, quorum and chair.
- Two registers with the same lines, in any order, are both refused or give each member the same holder.
- `get(id)` returns the result of the question with exactly that id, whatever that result is, and none if there's no such question.
- `settle`, `settle_at` and `resume` fail exactly when a lookup that they need fails, and with that lookup's failure. They need each member's vote on each question that isn't final yet, and the eligibility of those who voted or have a proxy vote, even on a question that lapses or is held.
- Those three never panic, however large the paper, the roll or a share's numbers, unless they run out of memory.

Where the proofs stop:
- A report has only the votes that are looked up. Any other is noticed only if you call `missed_votes`, and only if it's in the Map. That holds one vote for each member and id, so if your records can have two, look for those yourself.
- They cover one sitting's votes on each question. If it was left open, its earlier votes are only in the earlier report, even if it then lapses.
- They're for lookups whose records don't change during the call. The records may hold any answers, and any of them may fail to be read (proved.stet). Lookups that use a port are only tested.
- They don't rule out a panic in `Paper.load`. It panics if a paper has over 2^30 questions, or over 2^30 parents and dependencies in all, counting those taken on.
- They rely on the claims of Stet's graph library, which orders the questions.

## Checked at run time
The graph library doesn't prove that a circle which it reports is one. So `Paper.load` checks each link of a circle whenever it's about to name one, and would panic if a link were missing. With that check, it's proved that a circle that's named is real, and that a paper with no fault is never refused. That the check never panics is only tested, on every way for four questions to depend on each other, on three questions with every choice of parents, on generated papers with and without circles, and on very long ones.

## Only tested
- Lookups that use a port, including one whose answers keep changing, and that each lookup is asked at most once about a member and a question.
- That the compiler refuses a lookup that changes your records (test/misuse.sh).
- That `missed_votes` names each vote once, in the Map's order, and that the whole report is the same for any order of the register.
- The restart that's shown above, on generated sittings whose records then change.
- That each whole program on this page prints what's shown (test/readme.sh).
- The order of questions that don't wait for each other, including those that are brought forward together.
- That the compiler refuses a negative quorum or number of ayes (test/negative.sh), and a sitting that states no quorum (test/quorum.sh).
- Which of several faults a paper is refused for, beyond what's said above about invalid shares and impossible conditions. Also that a circle names no question twice, and the wording of a refusal.

Reports on generated papers are also compared with a plain model, over as many as six sittings. A paper with 1,000 questions and 3,000 members is settled in about a second, even if half of them vote by proxy, and checked for missed votes in about another. Each amendment keeps a copy of the conditions that it takes on, so a chain of amendments that each add one takes time and memory by the square of its length. A chain of 1,000 takes under half a second.
