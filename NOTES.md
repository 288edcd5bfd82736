# Notes

## Open questions
SPEC.md is a brief, so these were decided here. The owner may want other answers.
- **When does the observers' notice period begin?** Each session has its own, which begins when it's booked and so appears on the public list. The service sends no messages.
- **What if a recount doesn't add up to the envelopes received?** It's refused, with both totals. There's no tray for "missing", so the manager has to find the envelopes or correct a delivery's count.
- **Does a delivery that's overdue and uncounted still count?** The projection goes on expecting it until the manager counts or removes it. A session starts only on envelopes that have been counted in.
- **Are two unaffiliated workers a mixed pair?** No. If the manager lists "Unaffiliated", it's one affiliation like any other.
- **Can two steps share the room?** No. "Successive sessions" is taken to mean one room, one session at a time, and one step in each. A data folder holds one election.
- **How is a manager's access taken away?** It can't be. A new `MANAGER_PASSWORD` is ignored for a name that's already in use, and a new `MANAGER_NAME` adds a manager beside the old one, so a leaked password goes on working. The alternative is a route that changes a password or removes a manager.
- **What if a worker withdraws or is removed during a session?** Their table still shows them until it's finished. The alternative is to seat someone else, or to close that table.
- **Should a late start shrink a session?** No. One that starts in its last minute keeps its whole size, and later sessions count on that until it's finished. The alternative is to size it by the time that's left.
- **Can a delivery's count be lowered once its envelopes have been checked?** Only in two steps: a recount that puts the missing ones in the checking tray, and then the correction. The true figures are refused if either is sent alone. The alternative is one request that does both.
- **Should joining be limited?** Anyone may ask to join, at 600 an hour from one address, with no cap on the total. The manager removes them one at a time. The alternative is a cap or invitations.

## Rules that must always hold
1. No session is planned to process more envelopes than will have reached its step.
2. The envelopes received always equal those waiting, set aside and finished.
3. Every table has two workers whose declared affiliations differ.
4. No session starts before the observers' notice period ends.
5. No table is booked unless there will be work for it.
6. Nobody is booked outside the hours that they offered, or in two places at once.
7. The room is never overbooked, with sessions, tables or observers.

## Other rules
- A role and an affiliation are declared on joining and can't be changed. To correct one, or to replace a lost password, the manager removes the person and they join again.
- An affiliation can't leave the election's list while an approved worker has it. Listed ones must differ by more than case or surrounding spaces.
- A worker is booked only if their hours cover the whole session. Those already seated are kept first, and then those who joined earliest.
- A delivery feeds a session if it's due at or before the session's start, or has already been counted. One that's been counted can't be removed.
- A table's capacity, and the envelopes expected to pass a step, are rounded down.
- If time is too short for all the work, the plan finishes as many envelopes as it can, and then leaves the fewest waiting.
- A session has to end by the time that counting starts. One that's booked by hand needn't be in a slot, and changing the slots moves no session.
- A planned session that loses all its work or its workers stays announced with no tables, and gets them back if that changes. One that hasn't started by its end is `missed`.
- A session can start only within its announced hours, and after the one before it has been finished. It's then cut down to what's in its tray, but not for a late start.
- A running session keeps its size and its workers. Until it's finished, no session can be booked ahead of it (as one could be if the clock were set back), the trays can't be recounted, and no correction can take its envelopes away.
- A session's count may be over its plan, but not over what's in its tray. A recount corrects a wrong count, or returns set-aside envelopes to a pile, and replaces the earlier figures.
- New settings are refused if a planned session would then have too little notice or end after counting starts, or if reserved places or running tables wouldn't fit. A session goes on showing the notice period that it was announced with.
- The quotas are 500 sessions (including canceled ones), 500 slots, 1,000 deliveries, a billion envelopes, 1,000 workers with hours, 200 spans of hours each, 100 affiliations, 100 tables and 200 observer places. Notice is from an hour to a year, and a speed from 1 to 100,000 an hour.
