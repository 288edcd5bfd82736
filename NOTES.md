# Notes

## Open questions
None.

## Rules that must always hold
1. No session is planned to process more envelopes than will have reached its step.
2. The envelopes received always equal those waiting, set aside and finished, and the deliveries' counts add up to them.
3. Every table has two workers whose declared affiliations differ.
4. No session starts before the observers' notice period ends.
5. No table is booked unless there will be work for it.
6. Nobody is booked outside the hours that they offered, or in two places at once.
7. The room is never overbooked, with sessions, tables or observers.
8. Once a password is changed or a manager is replaced, the earlier password and tokens never work again, even after a restart.
9. No session is planned or started with a worker, or given a stand-in, whom it would take over their limit in any 24 hours, or who has declined it.
10. A planned session takes as much of its pile as its free workers could do, in mixed pairs, at the room's tables.
11. Only a worker sets their own limit or answers, and only they and the manager see them.
12. Once a session has started, its workers change only by the manager's replacements, and each of those stays on record for good.
13. A replacement changes no tray, and neither the size of its session nor any other seat there. A finished session never changes.
14. A plan costs a booked session a worker, by taking its work or by using up their hours, only if it's better than the best that it finds without.
15. With no limits on hours, a booked plan leaves a second one nothing to add.
16. A session that's over always names the same workers and observers.

## Other rules
- A role and an affiliation are declared on joining and can't be changed. To correct one, or to replace a lost password, the manager removes the person and they join again.
- Someone who changes their password keeps their id, approval, hours, limit, answers, shifts and places. They may choose an earlier password again, even their current one. It then logs in, but no earlier token comes back.
- Anyone may join under any free name, even one that's meant for the next manager.
- A replaced manager's name stays taken, and a login under it is refused as a wrong password is. Data that was saved with several managers keeps them all until a start adds another.
- Anyone may ask to join, at 600 an hour from one address, with no cap on the total.
- An affiliation can't leave the election's list while an approved worker has it. In new settings, listed ones must differ by more than case, whitespace and invisible characters, and have something else in them. Turkish names such as "İyi Parti" and "İYİ PARTİ" count as different.
- An election that was saved with look-alike affiliations goes on treating them as different. Its settings, including `max_hours`, can't change until only one of them is listed, so the manager first has to remove the approved workers of the others.
- Two unaffiliated workers aren't a mixed pair. If the manager lists "Unaffiliated", it's one affiliation like any other.
- A worker is booked only if their hours cover the whole session. Of the pairs in which both keep their seats, only as many are split as it takes to fill the tables, from the last table back. An answer of "confirmed" or "none" from someone who's seated moves nobody.
- A seated pair is whole if both are still free. Among those who have confirmed, pairs in which both have come first.
- A plan may take some of a booked session's work for no gain, so long as everyone there keeps a seat.
- A shift counts for the part of it that's inside the 24 hours. It counts in full even if its session started late or finished early, and so does a second one that's booked in the time that this freed.
- A worker who's already over a lowered limit is kept out of only those sessions that share 24 hours with the excess.
- A worker's later shifts, and their hours in all, are those that they hold as a session is staffed, before the sessions after it are revised.
- A session that's cut down as it starts keeps its workers in the same order as any other, and stands down the confirmed ones that it drops.
- `not_planned` comes before `not_seated`. An answer of "none" is taken for any session, and a refused answer leaves the earlier one. A decline is for one session, and not for another that's later booked in its hours. A declined session stays listed until its announced end, even if it's canceled.
- A worker's limit and answers go when they're removed. A removed observer loses their places at planned and running sessions, and their name is kept only if they have a place at one that's over.
- A session's `observers` is who held a place at the end, and not who attended. One who was removed before names were kept has just an id.
- A delivery feeds a session if it's due at or before the session's start, or has already been counted. One that's been counted can't be removed. One that's overdue is still expected until it's counted or removed.
- A table's capacity, and the envelopes expected to pass a step, are rounded down.
- One plan is better than another if it finishes more envelopes, then if it leaves fewer waiting, and then if those are further on. `still_needed` is what this plan leaves, and a better plan may exist.
- Each session has its own notice period, which begins when it's booked and so appears on the public list. The service sends no messages.
- There's one room, which does one step at a time, and a data folder holds one election.
- A session has to end by the time that counting starts. One that's booked by hand needn't be in a slot, and changing the slots moves no session.
- A planned session that loses all its work or its workers stays announced with no tables, and gets them back if that changes. It holds its slot until it's canceled. One that hasn't started by its end is `missed`.
- A session can start only within its announced hours, and after the one before it has been finished. It's then cut down to what's in its tray, but not for a late start.
- A running session keeps its size, and keeps even a worker who withdraws or is removed until they're replaced. Until it's finished, no session can be booked ahead of it (as one could be if the clock were set back), the trays can't be recounted, and no correction can take its envelopes away.
- A worker can be replaced for as long as the session is running, even past its announced end, and any number of times. The manager's own id and a removed person's are unknown stand-ins, and a 404 comes before any 409.
- A stand-in has to be free for the whole session, since the whole shift becomes theirs.
- A stand-in's affiliation has to differ from the partner's, even if the partner has been removed. If the partner's has since left the list, a look-alike of it counts as the same.
- A session's count may be over its plan, but not over what's in its tray. A recount corrects a wrong count, or returns set-aside envelopes to a pile, and replaces the earlier figures. It has to add up to the envelopes received, and there's no tray for "missing".
- A delivery's count may carry a recount, which has to add up using the new count. Both take effect, or neither does. A running session is the first reason to refuse it, then the quota of envelopes, and then the total.
- New settings are refused if a planned session would then have too little notice or end after counting starts, or if reserved places or running tables wouldn't fit. A session goes on showing the notice period that it was announced with.
- No change that's within the quotas is refused for the work of resizing the sessions.
- The quotas are 500 sessions (including canceled ones), 500 slots, 1,000 deliveries, a billion envelopes, 1,000 workers with hours, 200 spans of hours each, 100 affiliations of up to 100 bytes, 100 tables and 200 observer places. Notice is from an hour to a year, and a speed from 1 to 100,000 an hour.
