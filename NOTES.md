# Notes

## Open questions
None.

## Rules that must always hold
src/promises.stet cites these by number.

1. No session is planned to process more envelopes than will have reached its step.
2. The envelopes received always equal those waiting, set aside and finished, and the deliveries' counts add up to them.
3. Every table has two workers whose declared affiliations differ.
4. No session starts before the observers' notice period ends.
5. No table is booked unless there will be work for it.
6. Nobody is booked outside the hours that they offered, or in two places at once.
7. The room is never overbooked, with sessions, tables or observers.
8. Once a password is changed or a manager is replaced, the earlier password and tokens never work again, even after a restart.
9. No session is planned or started with a worker, or given a stand-in, whom it would take over their limit in any 24 hours, or who has declined it.
10. A planned session takes as much of its pile as its free workers could do, in mixed pairs, at the room's tables.
11. Only a worker sets their own limit or answers, and only they and the manager see them.
12. A session that has started keeps its size, and its workers change only by the manager's replacements. Each of those changes one seat and no tray, and stays on record for good. A session that's over never changes, and always names the same workers and observers.
13. A plan costs a booked session a worker, by taking its work or by using up their hours, only if it's better than the best that it finds without.
14. With no limits on hours, a booked plan leaves a second one nothing to add.

## Other rules
These are the ones that neither SPEC.md nor README.md gives.

**People**
- Anyone may ask to join, under any free name, at 600 an hour from one address and with no cap on the total.
- To correct a role or an affiliation, or to replace a lost password, the manager removes the person and they join again.
- Changing a password ends the account's tokens and changes nothing else. The new one may be an earlier one, or even the current one, but no earlier token comes back.
- A replaced manager's name stays taken, and a login under it is refused as a wrong password is.
- A removed observer's name is kept only if they have a place at a session that's over.

**Envelopes**
- A delivery that has been counted can't be removed.
- A table's capacity, and the envelopes expected to pass a step, are rounded down.
- A session's count may be over its plan, but not over what's in its tray.
- A recount replaces the earlier figures, and so can return set-aside envelopes to a pile. There's no tray for "missing".
- A delivery's count that carries a recount is refused first for a running session, then for the quota of envelopes, and then for its total.

**Sessions**
- Each session has its own notice period, which begins when it's booked and so appears on the public list. It goes on showing that period if the settings change. The service sends no messages.
- A session has to end by the time that counting starts. One that's booked by hand needn't be in a slot, and changing the slots moves no session.
- A plan may take some of a booked session's work for no gain, so long as everyone there keeps a seat.
- A late start doesn't cut a session down. One that's cut down to its tray gives its seats in the usual order, and stands down the confirmed workers that it drops.
- A running session keeps even a worker who withdraws or is removed, until they're replaced. Until it's finished, no session can be booked ahead of it (as one could be if the clock were set back), the trays can't be recounted, and no correction can take its envelopes away.
- New settings are refused if a planned session would then have too little notice or end after counting starts, or if reserved places or running tables wouldn't fit.

**Seats and hours**
- Two unaffiliated workers aren't a mixed pair. If the manager lists "Unaffiliated", it's one affiliation like any other.
- Seats go down this order of free workers, passing over anyone whose affiliation already has half of them: those seated there who have confirmed, others seated there, those whose limit has room for their later shifts too, and the rest.
  - Within the first two groups, whole pairs come first, which are those in which both are still free. Pairs in which both have confirmed are ahead of the other whole ones.
  - Within the last two, the fewest hours worked or booked come first, and then whoever joined earliest.
- Of the pairs in which both keep their seats, only as many are split as it takes to fill the tables, from the last table back.
- A worker's later shifts, and their hours in all, are those that they hold as a session is staffed, before the sessions after it are revised.
- A shift counts toward a limit for the part of it that's inside the 24 hours. If a session finishes early and another is booked in the time that this freed, both count in full.
- A worker who's already over a lowered limit is kept out of only those sessions that share 24 hours with the excess.
- An answer of "confirmed" or "none" from someone who's seated moves nobody. "none" is taken for any session, a refused answer leaves the earlier one, and `not_planned` comes before `not_seated`.
- A worker can be replaced for as long as the session is running, even past its announced end. The manager's own id and a removed person's are unknown stand-ins.
- A stand-in's affiliation has to differ even from a removed partner's. If that one has since left the list, a look-alike of it counts as the same.

**Quotas**
- There can be 500 sessions (including canceled ones), 500 slots, 1,000 deliveries, a billion envelopes, 1,000 workers with hours, 200 spans of hours each, 100 affiliations, 100 tables and 200 observer places. Notice is from an hour to a year, and a speed from 1 to 100,000 an hour.
