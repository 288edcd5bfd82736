# Reviews

## 2027-01-09, of commit d86e327

**Tried,** on the built server unless it says otherwise:
- Odd bodies, times from the year 0 to 9999, odd names and affiliations, and every manager's route as a stranger, an unapproved worker, a worker and an observer.
- Repeats with and without a key, races for a slot, a place, a plan and a seat, kills, a new manager, a second server on one folder, and a data file cut short.
- 3,750 random writes with limits, answers and three parties, checking the hours, the limits and that a plan books what it said.
- 150 plans of up to 30 slots with no limits, which all finished as many envelopes as the best plan, and 120 with limits (see question 2).
- 1,000 workers, 100 tables and 500 sessions of 2 to 60 minutes.
- Stand-ins on the saved running session. In a simulation, a session that overran, across a restart and a missed session.

None of it lost data, unbalanced the trays or let in the wrong caller.

### Bugs, worst first
Unless it says otherwise, a table does 100 envelopes an hour at each step, none is set aside, there are no limits, and everyone is approved and always free.

**1. `/plan` empties a booked session and stands down its workers, though nothing is gained.**
- **Input.** There's one table, with ann (Red) and bob (Blue), and 300 envelopes are counted in. Wednesday 09:00–12:00 is booked to check them. Both confirm, and an observer reserves a place. The slots are 09:00–12:00 from Monday to Friday. Send `POST /plan`.
- **Right answer.** Keep Wednesday, open on Thursday and flatten on Friday. That finishes all 300 with two new sessions, and it's what `/plan` itself proposes if those are the only slots. NOTES.md lets it take a worker from a booked session only for a better plan, and ranks plans by the envelopes finished and left waiting.
- **What it did.** It booked three new sessions: checking on Monday, opening on Tuesday and flattening on Thursday. Wednesday fell to 0 envelopes and no tables, and ann and bob were stood down. The observer's place is now at an empty session, and the checking that they came for is two days earlier. The plan's reply doesn't mention Wednesday. It's the same with `max_hours` of 8.

**2. A pair is split although that fills no more tables.**
- **Input.** There are three tables. ann (Red), bob (Blue), gil (Green), gus (Green), cat (Red) and dan (Blue) joined in that order. With 300 counted in, book 09:00–12:00 for checking, which seats ann and bob, who both confirm. Then count in 600 more.
- **Right answer.** ann and bob stay together, and gil and gus each sit with one of cat and dan. That's the same six workers at three tables. NOTES.md says "Two who both keep their seats stay together, unless splitting them fills another table."
- **What it did.** It seated ann with gil, bob with gus, and cat with dan. So bob has another table, and both have other partners.

**3. At the quotas, with very short sessions, tables can't be added.** A real office is unlikely to meet this.
- **Input.** There are 1,000 workers, alternately Red and Blue, 100 tables at 120 an hour, `max_hours` of 8, and 5,000,000 envelopes counted in. Send 500 back-to-back slots of 5 minutes, and `POST /plan`. Then `PUT /election` with 90 tables, and again with 100.
- **Right answer.** 200. It's within every quota, and no rule in NOTES.md refuses those settings.
- **What it did.** The last request got 422 `over_cpu` after 5 s, and saved nothing. It took 2.8 s with slots of 10 minutes, and 0.8 s with slots of an hour.

### For the owner to decide
Each was seen, and follows from a rule or a gap that the project states.
1. **Should someone who's removed and joins again count as the same person?** That's how NOTES.md mends a lost password or a wrong affiliation, but the new account has no past. With `max_hours` of 3, ann was removed during a three-hour session, joined again, and was booked for three more hours that afternoon. A rejoined bob was taken as a stand-in while still seated, so the session showed "bob" at both tables. A rejoined ann, now Blue, was taken as the partner of the earlier ann, who was Red.
2. **Is it acceptable that, under limits, `/plan` can finish nothing when it could finish some?** Take ann and bob, one table, `max_hours` of 4, 300 envelopes, and slots of 09:00–12:00, 13:00–15:00 and 15:00–17:00 on two days. It checks 300, opens 300 and flattens none. Booking the first day's last slot and the second day's last two by hand finishes 200. It fell short of the best in 27 of 120 small cases with limits, sometimes finishing a quarter as many, and nothing in the reply says that a better plan may exist.
3. **Should a worker who has gone home be booked again that day?** A replaced worker gets all their hours back. With `max_hours` of 3, eve stood in for ann, and so lost the afternoon seat that she had confirmed. It went to ann, who had just left, and might have worked nearly all of the morning.
4. **Should the rota list a worker who loses a seat that they hadn't confirmed?** After a delivery was removed, ann and bob lost their session and were in none of its lists, so nobody would ring them.
5. **Should observers get new notice when an empty session gets its tables back?** One went from 0 envelopes to 300 with its first `notice_ends_at`. An observer who saw no tables may have decided not to come.
6. **Should an overdue delivery go on feeding sessions?** One that was eight days late still had a table booked for it, and only the projection's `overdue` showed that.
7. **Is reading the list enough to keep out two names for one party?** It took "Red" beside "Red" followed by U+2800 or U+0000, which a reader can't see. And once bob (Blue) was removed and his party was relisted as "The Blue Party", a stand-in of that party was seated with him.

## 2027-01-09, a second review, of commit ae162eb

The code is the same as above, so those findings stand. I didn't try them again.

**Tried,** all on the built server:
- Sessions by the real clock: starts at the edges of their hours, racing starts and finishes, an overrun, sessions missed while the server was up and while it was down, and one missed among 452 with 1,000 workers.
- 46,000 random requests around running sessions, with stand-ins, limits, recounts, removals and restarts. None got a 5xx or was stopped by the audit.
- Plans with no limits against an exact search: 400 elections of up to 63 slots with daily post, uneven staff and sessions booked by hand, and 20,000 draws in which the staff may rise or fall once.
- 11,000 confirmations from 16 callers at once, a stranger's flood of logins, paging while people are removed, and two new managers after 1,000 people had joined.
- Parties' and people's names in other scripts, leap seconds and fractions of a second, and a login repeated with its key after the password had changed.
- A data folder reached through a link, and one moved, deleted or replaced while in use, which gets 503 within about two seconds. The build before stand-ins, which refuses data with a replacement and leaves it whole.

None of it unbalanced the trays or let in the wrong caller. I didn't try backups or a full disk.

### Bugs, worst first
The same defaults apply as above.

**4. `/plan` says that work won't fit, while it leaves empty the slot where it would.**
- **Input.** There are eight tables, which check 150, open 300 and flatten 200 an hour, and 6,200 envelopes are counted in. The slots are 09:00–12:00 and 13:00–17:00 from Monday to Sunday. One Red and one Blue worker are always free, and seven more of each offer only Sunday. Send `POST /plan`.
- **Right answer.** Check in the first twelve slots, then open and flatten on Sunday. Booking that by hand finishes all 6,200. NOTES.md says that the plan finishes as many as it can, and README.md that `still_needed` is what won't fit. README.md allows that a long plan may miss the best, but this one only had to use a slot that it left free.
- **What it did.** It booked every slot but Saturday morning, finished 5,850, and gave 350 at each step as `still_needed`. `GET /plan`, sent straight afterward, proposed Saturday morning and had nothing in `still_needed`. So a manager who believes the first reply is told that 350 ballots can't be ready.
- **A larger case.** Make it twelve days with the extra workers on the last, a third slot of 18:00–20:00, 120 an hour for checking, and 10,000 envelopes. It finished 8,280 and left nine slots empty, and a second plan finished them all. In about 2% of 3,000 draws with a last day like this, a second plan added to the first.

**5. Removing an observer erases their name from the sessions that are over.**
- **Input.** Open test/old_running.zip. olga joins as an observer, is approved, and reserves a place at the running session. Finish it, and `GET /sessions/:id` lists her id and name. Then send `DELETE /people/:id` for her, which is how NOTES.md mends a lost password, and get the session again.
- **Right answer.** The same session. The ticket and rule 13 in NOTES.md say that a finished session never changes, and README.md calls that proved. A removed worker's name does stay in `pairs`.
- **What it did.** `observers` had only `{"id": "m0664…"}`, at every session of hers that was over. No route turns that id into a name any longer, so the office can't say who observed. A comment in src/routes/views.stet expects this, but neither README.md nor NOTES.md tells the manager.

**6. One party in two cases makes a mixed pair, if its name has a Turkish i.**
- **Input.** Send `PUT /election` with the affiliations "İyi Parti" and "İYİ PARTİ", which is the same name in capitals. ann joins under one and bob under the other. Count in 300, and book a session.
- **Right answer.** 400 for the list. README.md says that names are the same if they match once case is disregarded, and this isn't among its exceptions. "Straße" beside "STRASSE" does get 400.
- **What it did.** It took the list, and seated ann with bob. It also took "Bağımsız" beside "BAĞIMSIZ" ("Independent").

### For the owner to decide
8. **Should `/plan` point out empty sessions that are in its way?** Take ann and bob, one table, 300 envelopes, and slots of 09:00–12:00 from Monday to Friday. `/plan` books Monday to Wednesday, and ann declines Monday, which empties all three. `/plan` then offers Thursday and Friday, and finishes none. Once Tuesday's and Wednesday's empty sessions are canceled it finishes all 300, but no reply suggests that.
9. **Should a decline outlast its session?** In that case, the manager canceled Monday's empty session instead, and planned again. ann was booked for the very hours that she had declined, while her `declined` still listed the canceled session.
10. **Is it acceptable that `/plan` may miss the best even with no limits, and a second plan doesn't mend it?** README.md allows it, and NOTES.md doesn't. It fell short in 18 of the 400 elections, and a second plan added something in only one. Most were within 1%, but the worst, with 42 slots of which seven were booked by hand, finished 22,900 where 25,400 could be.
11. **Should an observer stay on record once the session has started?** At a running session, one released her place and another was removed. Neither was in the finished session's `observers`, though both could have watched nearly all of it.
12. **Should canceled sessions use up the quota for good?** After a plan of 30 sessions was booked and canceled 16 times, `GET /plan` still showed 30 with nothing in `still_needed`, and `POST /plan` got 409 `over_quota`. Nothing frees those places.
13. **Are 100 bytes enough for a party's name?** Neither README.md nor NOTES.md gives that limit. It refused "भारतीय कम्युनिस्ट पार्टी (मार्क्सवादी)", which has 38 characters.
