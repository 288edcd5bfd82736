# Notes

## Open questions
These were decided here. The owner may want other answers.
- **May someone choose an earlier password again?** Yes, even their current one, since a new password has only the rules of joining. It then logs in, as their new password, but no earlier token comes back. The alternative is to keep everyone's earlier hashes and refuse a match.
- **Should joining under a manager's intended name be prevented?** It isn't. Anyone may take any free name, and a start with that name then adds nobody, so the earlier manager stays. README.md has the office check for that. The alternative is to refuse to start.

## Rules that must always hold
1. No session is planned to process more envelopes than will have reached its step.
2. The envelopes received always equal those waiting, set aside and finished, and the deliveries' counts add up to them.
3. Every table has two workers whose declared affiliations differ.
4. No session starts before the observers' notice period ends.
5. No table is booked unless there will be work for it.
6. Nobody is booked outside the hours that they offered, or in two places at once.
7. The room is never overbooked, with sessions, tables or observers.
8. Once a password is changed or a manager is replaced, the earlier password and tokens never work again, even after a restart.

## Other rules
- A role and an affiliation are declared on joining and can't be changed. To correct one, or to replace a lost password, the manager removes the person and they join again.
- Someone who changes their password keeps their id, approval, hours, shifts and places.
- A replaced manager's name stays taken, and a login under it is refused as a wrong password is. Data that was saved with several managers keeps them all until a start adds another.
- Anyone may ask to join, at 600 an hour from one address, with no cap on the total.
- An affiliation can't leave the election's list while an approved worker has it. In new settings, listed ones must differ by more than case, whitespace and invisible characters, and have something else in them.
- An election that was saved with look-alike affiliations goes on treating them as different. Its settings can't change until only one of them is listed, so the manager first has to remove the approved workers of the others.
- Two unaffiliated workers aren't a mixed pair. If the manager lists "Unaffiliated", it's one affiliation like any other.
- A worker is booked only if their hours cover the whole session. Those already seated are kept first, and then those who joined earliest.
- A delivery feeds a session if it's due at or before the session's start, or has already been counted. One that's been counted can't be removed. One that's overdue is still expected until it's counted or removed.
- A table's capacity, and the envelopes expected to pass a step, are rounded down.
- If time is too short for all the work, the plan finishes as many envelopes as it can, and then leaves the fewest waiting.
- Each session has its own notice period, which begins when it's booked and so appears on the public list. The service sends no messages.
- There's one room, which does one step at a time, and a data folder holds one election.
- A session has to end by the time that counting starts. One that's booked by hand needn't be in a slot, and changing the slots moves no session.
- A planned session that loses all its work or its workers stays announced with no tables, and gets them back if that changes. One that hasn't started by its end is `missed`.
- A session can start only within its announced hours, and after the one before it has been finished. It's then cut down to what's in its tray, but not for a late start.
- A running session keeps its size and its workers, even one who withdraws or is removed. Until it's finished, no session can be booked ahead of it (as one could be if the clock were set back), the trays can't be recounted, and no correction can take its envelopes away.
- A session's count may be over its plan, but not over what's in its tray. A recount corrects a wrong count, or returns set-aside envelopes to a pile, and replaces the earlier figures. It has to add up to the envelopes received, and there's no tray for "missing".
- A delivery's count may carry a recount, which has to add up using the new count. Both take effect, or neither does. A running session is the first reason to refuse it, then the quota of envelopes, and then the total.
- New settings are refused if a planned session would then have too little notice or end after counting starts, or if reserved places or running tables wouldn't fit. A session goes on showing the notice period that it was announced with.
- The quotas are 500 sessions (including canceled ones), 500 slots, 1,000 deliveries, a billion envelopes, 1,000 workers with hours, 200 spans of hours each, 100 affiliations, 100 tables and 200 observer places. Notice is from an hour to a year, and a speed from 1 to 100,000 an hour.
