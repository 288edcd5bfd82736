# Notes

## Open questions
SPEC.md is a brief, so these were decided here. The owner may want other answers.
- **When does the observers' notice period begin?** Each session has its own, which begins when it's booked and so appears on the public list. The service sends no messages.
- **What if a recount doesn't add up to the envelopes received?** It's refused, with both totals. There's no tray for "missing", so the manager has to find the envelopes or correct a delivery's count.
- **Does a delivery that's overdue and uncounted still count?** The projection goes on expecting it until the manager counts or removes it. A session starts only on envelopes that have been counted in.
- **Are two unaffiliated workers a mixed pair?** No. If the manager lists "Unaffiliated", it's one affiliation like any other.
- **Can two steps share the room?** No. "Successive sessions" is taken to mean one room, one session at a time, and one step in each. A data folder holds one election.

## Rules that must always hold
1. No session is planned to process more envelopes than will have reached its step.
2. The envelopes received always equal those waiting, set aside and finished.
3. Every table has two workers whose declared affiliations differ.
4. No session starts before the observers' notice period ends.
5. No table is booked unless there will be work for it.
6. Nobody is booked outside the hours that they offered, or in two places at once.
7. The room is never overbooked, with sessions, tables or observers.
