# Reviews

## 2027-01-09, of commit d86e327

**Tried,** on the built server unless it says otherwise:
- Odd bodies, times from the year 0 to 9999, odd names and affiliations, and every manager's route as a stranger, an unapproved worker, a worker and an observer.
- Repeats with and without a key, races for a slot, a place, a plan and a seat, kills, a new manager, a second server on one folder, and a data file cut short.
- 3,750 random writes with limits, answers and three parties, checking the hours, the limits and that a plan books what it said.
- 150 plans of up to 30 slots with no limits, which all finished as many envelopes as the best plan, and 120 with limits (see question 2).
- 1,000 workers, 100 tables and 500 sessions of 2 to 60 minutes.
- Stand-ins on the saved running session. In a simulation, a session that overran, across a restart and a missed session.

None of it lost data, unbalanced the trays or let in the wrong caller.

### Bugs, worst first
Unless it says otherwise, a table does 100 envelopes an hour at each step, none is set aside, there are no limits, and everyone is approved and always free.

**1. `/plan` empties a booked session and stands down its workers, though nothing is gained.**
- **Input.** There's one table, with ann (Red) and bob (Blue), and 300 envelopes are counted in. Wednesday 09:00–12:00 is booked to check them. Both confirm, and an observer reserves a place. The slots are 09:00–12:00 from Monday to Friday. Send `POST /plan`.
- **Right answer.** Keep Wednesday, open on Thursday and flatten on Friday. That finishes all 300 with two new sessions, and it's what `/plan` itself proposes if those are the only slots. NOTES.md lets it take a worker from a booked session only for a better plan, and ranks plans by the envelopes finished and left waiting.
- **What it did.** It booked three new sessions: checking on Monday, opening on Tuesday and flattening on Thursday. Wednesday fell to 0 envelopes and no tables, and ann and bob were stood down. The observer's place is now at an empty session, and the checking that they came for is two days earlier. The plan's reply doesn't mention Wednesday. It's the same with `max_hours` of 8.

**2. A pair is split although that fills no more tables.**
- **Input.** There are three tables. ann (Red), bob (Blue), gil (Green), gus (Green), cat (Red) and dan (Blue) joined in that order. With 300 counted in, book 09:00–12:00 for checking, which seats ann and bob, who both confirm. Then count in 600 more.
- **Right answer.** ann and bob stay together, and gil and gus each sit with one of cat and dan. That's the same six workers at three tables. NOTES.md says "Two who both keep their seats stay together, unless splitting them fills another table."
- **What it did.** It seated ann with gil, bob with gus, and cat with dan. So bob has another table, and both have other partners.

**3. At the quotas, with very short sessions, tables can't be added.** A real office is unlikely to meet this.
- **Input.** There are 1,000 workers, alternately Red and Blue, 100 tables at 120 an hour, `max_hours` of 8, and 5,000,000 envelopes counted in. Send 500 back-to-back slots of 5 minutes, and `POST /plan`. Then `PUT /election` with 90 tables, and again with 100.
- **Right answer.** 200. It's within every quota, and no rule in NOTES.md refuses those settings.
- **What it did.** The last request got 422 `over_cpu` after 5 s, and saved nothing. It took 2.8 s with slots of 10 minutes, and 0.8 s with slots of an hour.

### For the owner to decide
Each was seen, and follows from a rule or a gap that the project states.
1. **Should someone who's removed and joins again count as the same person?** That's how NOTES.md mends a lost password or a wrong affiliation, but the new account has no past. With `max_hours` of 3, ann was removed during a three-hour session, joined again, and was booked for three more hours that afternoon. A rejoined bob was taken as a stand-in while still seated, so the session showed "bob" at both tables. A rejoined ann, now Blue, was taken as the partner of the earlier ann, who was Red.
2. **Is it acceptable that, under limits, `/plan` can finish nothing when it could finish some?** Take ann and bob, one table, `max_hours` of 4, 300 envelopes, and slots of 09:00–12:00, 13:00–15:00 and 15:00–17:00 on two days. It checks 300, opens 300 and flattens none. Booking the first day's last slot and the second day's last two by hand finishes 200. It fell short of the best in 27 of 120 small cases with limits, sometimes finishing a quarter as many, and nothing in the reply says that a better plan may exist.
3. **Should a worker who has gone home be booked again that day?** A replaced worker gets all their hours back. With `max_hours` of 3, eve stood in for ann, and so lost the afternoon seat that she had confirmed. It went to ann, who had just left, and might have worked nearly all of the morning.
4. **Should the rota list a worker who loses a seat that they hadn't confirmed?** After a delivery was removed, ann and bob lost their session and were in none of its lists, so nobody would ring them.
5. **Should observers get new notice when an empty session gets its tables back?** One went from 0 envelopes to 300 with its first `notice_ends_at`. An observer who saw no tables may have decided not to come.
6. **Should an overdue delivery go on feeding sessions?** One that was eight days late still had a table booked for it, and only the projection's `overdue` showed that.
7. **Is reading the list enough to keep out two names for one party?** It took "Red" beside "Red" followed by U+2800 or U+0000, which a reader can't see. And once bob (Blue) was removed and his party was relisted as "The Blue Party", a stand-in of that party was seated with him.
