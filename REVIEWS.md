# Reviews

## 2027-01-07, at d86a8ae (after proxies)
**No bug was found in the package.** One piece of advice in README.md gave a false warning.

### What was tried
- 50,000 generated papers, each over as many as four sittings, through a separate program that adds the package. Every result, vote, order and refusal matched a model that was written from the spec, the tickets and NOTES.md. They had many ties, chairs and proxies, every kind of fault, repeated names on the roll, empty and look-alike names and ids, and shares up to the largest Int.
- Lookups that change the records (through a captured value, a provider or a file), and forging a Sitting or editing a result. The compiler refused each.
- README.md's first example and its proxy example, which print what it says.
- 1,000 questions and 3,000 members, with and without proxies: about a second to settle or resume. 2,000 questions that each depend on all the later ones, and a chain of 2,000 amendments that each add a condition: under a second.

### A false warning from README.md's check for a missed member
The paper is A and B, and the quorum is 2. On Monday, Ann and Bob vote aye on A, and Ann on B. On Tuesday the report is resumed, and Ann and Bob vote aye on B. Both are on the roll, so the check should print nothing. Run on the resumed report with Tuesday's records, it prints "someone who voted on A isn't on the roll". The report itself is right. README.md now says to check only the questions that were still open.

### For the owner to decide
Each of these was seen. All but the last two are as README.md or NOTES.md describes. The roll is Ann, Bob, Cat, Dan and Eve.
1. **A member who holds the chair's proxy breaks a tie that they're part of.** Eve is the chair, and Bob holds her proxy. Bob votes aye and Cat no. The question is agreed, 2 to 1, with Bob's vote as the casting vote too. Should the chair be able to give a proxy?
2. **A member who is marked ineligible for being on leave loses their proxy vote.** In the ticket's case 1 with Ann ineligible, A is rejected, 1 to 1. Her vote is in the set-aside record, so it can be seen.
3. **A proxy vote that a member's own vote overrides leaves no trace.** Bob holds Ann's proxy and votes aye, and Ann records no. It's rejected, 1 to 1, with nothing set aside. So if the clerk still copies proxy votes by hand, they're published as the members' own.
4. **Votes on a question that's held and later lapses aren't in the last report.** B is held on Monday with two votes, and lapses on Tuesday, when nobody votes on it. Tuesday's set-aside record is empty, though SPEC.md asks for each vote on a lapsed question. They're only in Monday's report.
5. **A question that can never be put is accepted,** if the reason runs through several others. With README.md's A, B and C, members vote on C for nothing.
6. **An id that differs between the paper and the records gives a wrong result with no warning.** The paper has "A " with a space, and the records have Bob's aye on "A". It's published as rejected, 0 to 0, and the check for a missed member prints nothing. A quorum would leave it inquorate instead. Should that check also cover votes on ids that aren't on the paper?
7. **A member who is given two holders gets the last one, with no warning.** Bob votes aye and Cat no. With `Map.of_pairs([("Ann", "Cat"), ("Ann", "Bob")])` it's agreed, 2 to 1, and with the pairs the other way round it's rejected, 1 to 2. The package takes a Map, so it never sees the clash. Should it take a list, and refuse one?
