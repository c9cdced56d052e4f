# Reviews

## 2027-01-07, at d86a8ae (after proxies)
**No bug was found in the package.** One piece of advice in README.md gave a false warning.

### What was tried
- 50,000 generated papers, each over as many as four sittings, through a separate program that adds the package. Every result, vote, order and refusal matched a model that was written from the spec, the tickets and NOTES.md. They had many ties, chairs and proxies, every kind of fault, repeated names on the roll, empty and look-alike names and ids, and shares up to the largest Int.
- Lookups that change the records (through a captured value, a provider or a file), and forging a Sitting or editing a result. The compiler refused each.
- README.md's first example and its proxy example, which print what it says.
- 1,000 questions and 3,000 members, with and without proxies: about a second to settle or resume. 2,000 questions that each depend on all the later ones, and a chain of 2,000 amendments that each add a condition: under a second.

### A false warning from README.md's check for a missed member
The paper is A and B, and the quorum is 2. On Monday, Ann and Bob vote aye on A, and Ann on B. On Tuesday the report is resumed, and Ann and Bob vote aye on B. Both are on the roll, so the check should print nothing. Run on the resumed report with Tuesday's records, it prints "someone who voted on A isn't on the roll". The report itself is right. README.md now says to check only the questions that were still open.

### For the owner to decide
Each of these was seen. All but the last two are as README.md or NOTES.md describes. The roll is Ann, Bob, Cat, Dan and Eve.
1. **A member who holds the chair's proxy breaks a tie that they're part of.** Eve is the chair, and Bob holds her proxy. Bob votes aye and Cat no. The question is agreed, 2 to 1, with Bob's vote as the casting vote too. Should the chair be able to give a proxy?
2. **A member who is marked ineligible for being on leave loses their proxy vote.** In the ticket's case 1 with Ann ineligible, A is rejected, 1 to 1. Her vote is in the set-aside record, so it can be seen.
3. **A proxy vote that a member's own vote overrides leaves no trace.** Bob holds Ann's proxy and votes aye, and Ann records no. It's rejected, 1 to 1, with nothing set aside. So if the clerk still copies proxy votes by hand, they're published as the members' own.
4. **Votes on a question that's held and later lapses aren't in the last report.** B is held on Monday with two votes, and lapses on Tuesday, when nobody votes on it. Tuesday's set-aside record is empty, though SPEC.md asks for each vote on a lapsed question. They're only in Monday's report.
5. **A question that can never be put is accepted,** if the reason runs through several others. With README.md's A, B and C, members vote on C for nothing.
6. **An id that differs between the paper and the records gives a wrong result with no warning.** The paper has "A " with a space, and the records have Bob's aye on "A". It's published as rejected, 0 to 0, and the check for a missed member prints nothing. A quorum would leave it inquorate instead. Should that check also cover votes on ids that aren't on the paper?
7. **A member who is given two holders gets the last one, with no warning.** Bob votes aye and Cat no. With `Map.of_pairs([("Ann", "Cat"), ("Ann", "Bob")])` it's agreed, 2 to 1, and with the pairs the other way round it's rejected, 1 to 2. The package takes a Map, so it never sees the clash. Should it take a list, and refuse one?

## 2027-01-07, at 5b433ef (second review)
**No bug was found.** This review looked where the one above didn't, through separate programs that add the package.

### What was tried
- 2,000 shuffled papers of 10 to 60 questions, each built backward from a chosen result, with a quorum, special majorities, chairs and proxies. Each gave that result, in the order that README.md describes.
- The same papers with one thing changed: the order of the paper, the roll, the proxies or a question's dependencies; every lapsed or ineligible vote reversed; proxy votes copied in by hand; shares scaled to near the largest Int; and the same votes taken over eight sittings with a falling quorum. No result or total changed. Nor did resuming twice with the same records.
- Lookups that read files, fail in two different ways, run out of time, or settle another paper, and 32 tasks that resume one report at once. Each gave the right report or the lookup's own failure.
- Dropping the answer of `with_proxies` or `resume`, a lookup that changes shared state, and forging a Report from JSON. The compiler refused each. Totals and set-aside votes can be written as JSON, and a caller's `stet release` and `stet prove deps` pass.
- An empty paper, an empty roll, and the demo.
- With 650 members: 1,000 amendments that each take on 1,000 conditions, 500 rival amendments with four amendments each, a ladder of 1,000 questions, ids of 2 kB, and 300 sittings in a row. Each took under half a second.

### For the owner to decide
Each of these was seen, and follows from the tickets, README.md or NOTES.md. The points above are still open, so the numbers go on from them.

8. **Settling an earlier sitting again can change a published result, with no warning.** That's README.md's advice for a program that stops between sittings. The paper is A; B, put unless A is agreed; C. The quorum is 2. Ann and Bob vote aye on A and Cat no, Ann and Cat aye on B, and Ann aye on C. A is agreed, B lapses and C is inquorate. If Bob is then suspended, and `is_eligible` reads today's list, as in README.md's example, settling that day again has A rejected and B agreed, 2 to 0. Should README.md say to keep each day's eligibility, roll and proxies with its votes, and to compare the new totals with those that were published?
9. **A later sitting doesn't keep the quorum.** The paper is A; B, put if A is rejected. With a quorum of 3 and only Ann's aye, A is inquorate and B is held. It's resumed with `Sitting(roll)`, and the only vote is Ann's aye on B. A is rejected, 0 to 0, and B is agreed, 1 to 0, and both are final. Only a quorum can leave a report open, so should `resume` make the office state one?
10. **A vote on a question that's already final is recorded nowhere.** B lapses on Monday, and C is left open. On Tuesday the whole paper is handed out again, and Cat votes no on B. Neither day's set-aside record has that vote, though SPEC.md asks for each vote on a lapsed question, and README.md's check for a missed member skips final questions. Should the office be told to hand out only the open ones?
11. **A dependency that's listed twice is named twice in a lapse.** If B has `if_agreed` on A twice, and A is rejected, B's lapse names it twice. A hold names each question once. No result changes.
