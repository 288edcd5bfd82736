import server/scenarios
import ../requests {
  accredit, answer, book_session, log_in, refusal, seating, sign_up, sizes, start_session,
}
import ../samples { march, monday, one_table, tuesday }
import ../scenes { set_clock, with_office }

with scenarios

test "declining keeps a worker out of one session, until they withdraw it" {
  with_office(one_table(), workers: 4, envelopes: 5_000, manager => {
    (id, ann) = (book_session(manager, :checking, monday(9, 12)), log_in("ann"))
    hours = ann.get("/me/hours").body
    expect seating(manager, [id]) == "ann+bob"
    declined = answer(ann, id, "declined")
    expect declined.int_at("shifts.size") == 0 and declined.json_at("declined") == json.encode([id])
    expect declined.body == ann.get("/me/shifts").body
    expect seating(manager, [id]) == "bob+cat" and ann.get("/me/hours").body == hours

    expect answer(log_in("cat"), id, "declined").status() == 200 and sizes() == "planned 0/0"
    withdrawn = answer(ann, id, "none")
    expect withdrawn.text_at("shifts.0.partner") == "bob" and withdrawn.json_at("declined") == "[]"

    set_clock(march(8, 9))
    expect start_session(manager, id).status() == 200
    expect refusal(answer(ann, id, "declined")) == "409 not_planned"
  })
}

test "an answer needs an approved worker, a session and a known word" {
  with_office(one_table(), workers: 2, envelopes: 5_000, manager => {
    (id, ann) = (book_session(manager, :checking, monday(9, 12)), log_in("ann"))
    expect answer(ann, "unknown", "declined").status() == 404
    for word in ["maybe", "withdrawn", "stood_down"] {
      expect answer(ann, id, word).status() == 400
    }

    expect refusal(answer(sign_up("eve", "Red"), id, "declined")) == "403 not_approved"
    for client in [accredit(manager, "olga"), manager] {
      expect refusal(answer(client, id, "declined")) == "403 wrong_role"
    }
  })
}

test "whoever takes a declined seat may have to give up a later one" {
  with_office(one_table(max_hours: 3), workers: 4, envelopes: 5_000, manager => {
    ids = [tuesday(13, 16), monday(15, 16), monday(9, 12)].map(
      span => book_session(manager, :checking, span)
    )
    expect answer(log_in("ann"), ids[2], "declined").status() == 200
    expect seating(manager, ids) == "ann+bob, dan+ann, bob+cat"
  })
}

test "declined sessions are listed in order of time, until their announced end" {
  with_office(one_table(), workers: 4, envelopes: 5_000, manager => {
    (later, sooner) = (
      book_session(manager, :checking, tuesday(9, 12)),
      book_session(manager, :checking, monday(9, 12)),
    )
    ann = log_in("ann")
    for id in [later, sooner] { expect answer(ann, id, "declined").status() == 200 }
    set_clock(march(8, 11))
    expect start_session(manager, sooner).status() == 200
    expect ann.get("/me/shifts").json_at("declined") == json.encode([sooner, later])
    set_clock(march(8, 12))
    expect ann.get("/me/shifts").json_at("declined") == json.encode([later])
  })
}
