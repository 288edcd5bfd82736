// What follows every change to the stored data, and the rules that the change then has to pass.
part of state

pub State is saved_state.Stored {
  keeps_members = true

  // Nearly every change can alter the projection, so no route is trusted to remember it.
  fn add_to_change(_before: State, edit after: State, edit tx: Tx) {
    revision.revise(edit after, tx.now)
  }

  fn rules(before: State, after: State, edit tx: Tx) {
    claim audit.guard_schedule called

    guard_election_and_counts(before, after, edit tx)
    guard_own_rows(
      "only a worker changes their own hours",
      before.hours,
      after.hours,
      after,
      edit tx,
    )
    guard_own_rows(
      "only a worker changes their own limit",
      before.limits,
      after.limits,
      after,
      edit tx,
    )
    guard_answers(before, after, edit tx)
    guard_affiliations(before, after, edit tx)
    audit.guard_schedule(before, after, edit tx)

    // These never run. The audit is what stops a change to data that didn't keep them before.
    if not tx.skips_proof {
      proved require if promises.hold(before) { promises.hold(after) }
      proved require if promises.hold(before) { promises.starts_are_staffed(before, after) }
      proved require if promises.hold(before) { promises.starts_leave_no_work(before, after) }
      proved require if promises.hold(before) {
        promises.unstarted_are_missed(before, after, tx.now)
      }

      proved require if promises.hold(before) { promises.stand_ins_are_free(before, after) }
      proved require promises.keep_records(before, after, tx.now)
      proved require promises.observers_keep_their_names(before, after)
      proved require promises.replacements_are_managers(before, after, tx.role >= manager_role)
      proved require promises.answers_are_own(before, after, tx.user_id)
    }
  }
}

fn guard_election_and_counts(before: State, after: State, edit tx: Tx) {
  is_untouched = after.election == before.election and after.ledger == before.ledger
  kept_by_manager = tx.keeps_rule(
    "only the manager changes the election or the counts",
    tx.role >= manager_role or is_untouched,
  )
  proved require kept_by_manager

  // With no election, nothing would be revised or audited.
  stays_set_up = before.election is none or after.election is not none
  kept_stays_set_up = tx.keeps_rule("the election stays set up", stays_set_up)
  proved require kept_stays_set_up

  counted = after.deliveries.total_change(before.deliveries, delivery => delivery.received else 0)
  adds_up = counted == after.ledger.received - before.ledger.received
  kept_adds_up = tx.keeps_rule("the deliveries' counts add up to the envelopes received", adds_up)
  proved require kept_adds_up
}

// This is for a table that has a row for each worker.
inline fn guard_own_rows<V: Equal + Copy + Owned>(
  rule: Literal,
  was: store.Table<Text, V>,
  rows: store.Table<Text, V>,
  after: State,
  edit tx: Tx,
) {
  are_own = rows.all_changes(was, (worker, _, _) => after.lets_speak_for(tx.user_id, worker))
  kept_own = tx.keeps_rule(rule, are_own)
  proved require kept_own
}

// Only a worker speaks for themselves, but whoever removes them erases what they've said.
inline fn State.lets_speak_for(self, user_id: Str, worker_id: Str) -> Bool {
  worker_id == user_id or not @people.has(worker_id)
}

fn guard_answers(before: State, after: State, edit tx: Tx) {
  are_own = after.answers.all_changes(before.answers, (_, earlier, later) => {
    (was, now) = (earlier else no_answers, later else no_answers)
    [was, now].all(either => either.by_worker.all((worker, _) => {
      after.lets_speak_for(tx.user_id, worker)
        or can_follow_from_seats(was.of(worker), now.of(worker))
    }))
  })

  tx.guard_rule("only a worker answers for themselves", are_own)
}

// Another's change can stand a worker down, and seat them again, but can't speak for them.
table can_follow_from_seats(was: Answer?, now: Answer?) -> Bool {
  :confirmed  | :confirmed or :stood_down or none => true
  :stood_down | :stood_down or none               => true
  :declined   | :declined                         => true
  none        | none                              => true
  _           | _                                 => false
}

// A pair is mixed if its affiliations are spelled differently. That means something only while each
// is the one that the manager approved, and is on a list that has no two spellings of one name.
fn guard_affiliations(before: State, after: State, edit tx: Tx) {
  as_declared = after.people.all_changes(before.people, (_, earlier, later) => {
    person = later else return true
    is_new_approval = person.is_approved and earlier?.is_approved != true
    (earlier is none or earlier?.role == person.role)
      and (tx.role >= manager_role or not is_new_approval)
  })

  kept_as_declared =
    tx.keeps_rule("a role never changes, and only the manager approves it", as_declared)
  proved require kept_as_declared

  are_listed = after.people.all_changes(before.people, (_, _, later) => {
    person = later else return true
    not person.is_approved or person.role is not :worker(affiliation) or after.lists(affiliation)
  })

  stay_listed = before.election is not some(was) or was.affiliations.all(affiliation => {
    after.lists(affiliation)
      or after.people.count_by(it => it.approved_affiliation, affiliation) == 0
  })

  kept_listed =
    tx.keeps_rule("an approved worker's affiliation is listed", are_listed and stay_listed)
  proved require kept_listed

  are_told_apart = after.election == before.election
    or after.election is not some(wanted)
    or wanted.tells_affiliations_apart()
  kept_told_apart = tx.keeps_rule("new settings list no look-alike affiliations", are_told_apart)
  proved require kept_told_apart
}
