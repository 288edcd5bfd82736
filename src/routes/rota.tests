import server/scenarios
import ../requests {
  accredit, answer, book_session, hire, id_of, let_in, log_in, rota, seating, set_limit, sign_up,
  start_session,
}
import ../samples { march, monday, one_table, tuesday }
import ../scenes { set_clock, with_office, with_server }
import ../spans { Span }

with scenarios

test "new seats even out the hours, but nobody is moved to" {
  with_office(one_table(), workers: 4, envelopes: 5_000, manager => {
    spans = [monday(9, 12), monday(13, 14), monday(15, 16), monday(17, 20)]
    ids = spans.map(span => book_session(manager, :checking, span))
    expect seating(manager, ids) == "ann+bob, cat+dan, cat+dan, cat+dan"
    expect rota(manager, "minutes_booked") == ["180", "180", "300", "300"]

    _ = hire(manager, "eve", "Red")
    expect seating(manager, ids + [book_session(manager, :checking, tuesday(9, 12))])
      == "ann+bob, cat+dan, cat+dan, cat+dan, eve+bob"
  })
}

test "the rota has every approved worker in order of joining, and is only for the manager" {
  with_office(one_table(), workers: 0, manager => {
    (zoe, ann) = (sign_up("zoe", "Red"), hire(manager, "ann", "Blue"))
    (_, olga) = (sign_up("una", "Red"), accredit(manager, "olga"))
    let_in(manager, zoe)
    expect set_limit(ann, "5").status() == 200
    expect manager.get("/rota").json_at("workers.0")
      == "\{\"id\":\"{id_of(zoe)}\","
        + `"name":"zoe","affiliation":"Red","max_hours":null,"minutes_worked":0,`
        + `"minutes_booked":0,"unconfirmed":[],"declined":[],"stood_down":[]}`
    expect rota(manager, "max_hours") == ["null", "5"]
    for client in [ann, olga] { expect client.get("/rota").status() == 403 }
  })
}

test "there's a rota before there's an election" {
  with_server(() => expect log_in("meg").get("/rota").body == `{"workers":[]}`)
}

test "minutes are added up before they're rounded down, and lists are in order of time" {
  with_office(one_table(), workers: 2, envelopes: 5_000, manager => {
    ids = [17, 9, 13].map(hour => {
      book_session(manager, :checking, Span {
        starts_at: march(8, hour),
        ends_at: march(8, hour + 1) + 50s,
      })
    })

    (third, first, second) = (ids[0], ids[1], ids[2])
    expect answer(log_in("bob"), second, "confirmed").status() == 200
    expect rota(manager, "minutes_booked") == ["182", "182"]
    expect rota(manager, "unconfirmed")
      == [json.encode([first, second, third]), json.encode([first, third])]

    set_clock(march(8, 9))
    expect start_session(manager, first).status() == 200
    expect answer(log_in("ann"), third, "declined").status() == 200
    expect rota(manager, "minutes_worked") == ["60", "60"]
    expect rota(manager, "unconfirmed") == [json.encode([second]), "[]"]
    expect rota(manager, "declined") == [json.encode([third]), "[]"]
    set_clock(march(8, 19))
    expect rota(manager, "declined") == ["[]", "[]"]
  })
}
