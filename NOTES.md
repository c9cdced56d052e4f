# Notes

## Open questions about the spec
None.

## Rules that must always hold
1. A paper with no fault is accepted, and the reason that's given for a refusal is true.
2. Every question on the paper gets one result in each report, and resuming never changes a final one.
3. No question is settled before every question that it waits for, which are its dependencies and its amendments.
4. A question is held exactly when one that it waits for is open, and the hold names just the open ones that it directly waits for.
5. A question that isn't held lapses exactly when one of its conditions, its own or taken on, isn't met, and the lapse names just those. So an amendment lapses whenever its parent does, and a lapse spreads in no other way.
6. On a question that's put, each eligible member who has a vote, their own or by proxy, is counted once on that vote's side, except that the chair is counted only to break a tie. No other vote is ever counted: not an ineligible member's, even by proxy, nor any on a lapsed or held question.
7. No vote is lost. Each one that a sitting looks up or casts by proxy is either counted or in that sitting's set-aside record, once and with a true reason. The check for missed votes names every other vote in the sitting's records, such as one on a question that had already lapsed, and no more.
8. Each question's ayes plus noes equals the number of counted votes on it.
9. A question is agreed exactly when it's put and has its quorum and its majority. No sitting goes by a quorum that the office didn't state for it.
10. Each proxy vote in a report is the very vote that the member's holder at that sitting recorded on that question, and names that holder.
11. The order of the register of proxies changes no result, nor whether it's accepted.

## Other rules
- Question ids and members' names are compared exactly, so "Ann" and "ann" are two members. That goes for the chair and for proxies too.
- A chair who isn't on the roll is reported before an invalid proxy, and both before anything is looked up.
- If a member is listed with several holders, that's the reason given, whatever else is wrong with their lines.
- Proxy votes are cast on a lapsed or held question too, and are then set aside.
- A recorded vote is missed unless the report lists it as that member's own, on the side that was recorded. A proxy vote in their name doesn't stand for it.
