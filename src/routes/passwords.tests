// Logging out, and changing a password.
import tasks
import server/scenarios { anonymous, as_user, kill, power_loss, start }
import ../requests {
  accredit, book_session, change_password, hire, log_in, receive, refusal, request_login, sign_up,
}
import ../samples { morning }
import ../scenes { with_election, with_office, with_server }

with scenarios

test "logging out ends just the token that it's sent with" {
  with_server(() => {
    (first, second) = (log_in("meg"), log_in("meg"))
    expect second.post("/logout", "").status() == 204
    expect [first, second].map(client => client.get("/trays").status()) == [200, 401]
  })
}

test "a new password ends every earlier token, and a restart doesn't bring the old one back" {
  with_election(first => {
    second = log_in("meg")
    expect change_password(first, "not her password", "another password").status() == 403
    expect [first, second].all(client => client.get("/trays").status() == 200)

    changed = change_password(first, "meg password", "another password")
    expect changed.status() == 200
    third = as_user("meg").with_login(changed)
    for _ in 0..2 {
      expect [first, second].all(client => client.get("/trays").status() == 401)
      expect third.get("/trays").status() == 200
      expect request_login("meg", "meg password").status() == 401
      expect request_login("meg", "another password").status() == 200
      power_loss()
      start([])  // MANAGER_PASSWORD is still the old one.
    }
  })
}

test "a worker who changes their password keeps their id, approval, hours and shifts" {
  with_election(manager => {
    (ann, bob) = (hire(manager, "ann", "Red"), hire(manager, "bob", "Blue"))
    _ = receive(manager, 300)
    _ = book_session(manager, :checking, morning(3))
    expect ann.get("/me/shifts").int_at("shifts.size") == 1
    paths = ["/me", "/me/hours", "/me/shifts"]
    shown = paths.map(path => ann.get(path).body)

    expect refusal(change_password(ann, "ann password", "short")) == "400 bad_password"
    expect change_password(anonymous(), "ann password", "another password").status() == 401
    expect ann.put("/me/password", `{"new_password":"another password"}`).status() == 400
    expect ann.get("/me").status() == 200

    renewed = as_user("ann").with_login(change_password(ann, "ann password", "another password"))
    expect paths.map(path => renewed.get(path).body) == shown
    expect ann.get("/me").status() == 401 and bob.get("/me").status() == 200
  })
}

test "an observer keeps their places, and someone who isn't approved can change theirs too" {
  with_office(envelopes: 300, manager => {
    olga = accredit(manager, "olga")
    expect olga.put("/sessions/{book_session(manager, :checking, morning(3))}/place", "").status()
      == 200
    places = olga.get("/me/places").body
    renewed = as_user("olga").with_login(change_password(olga, "olga password", "another password"))
    expect renewed.get("/me/places").body == places

    otto = as_user("otto")
      .with_login(change_password(sign_up("otto"), "otto password", "another password"))
    expect otto.get("/me").json_at("is_approved") == "false"
  })
}

test "an earlier token stays dead if its password is chosen again" {
  with_election(first => {
    second = as_user("meg").with_login(change_password(first, "meg password", "another password"))
    third = as_user("meg").with_login(change_password(second, "another password", "meg password"))
    expect [first, second, third].map(client => client.get("/trays").status()) == [401, 401, 200]
  })
}

test "a login can't be repeated by its idempotency key once the password has changed" {
  with_election(manager => {
    thief = anonymous().with_header("idempotency-key", "login")
    login = `{"name":"meg","password":"meg password"}`
    expect thief.post("/login", login).status() == 200
    expect change_password(manager, "meg password", "another password").status() == 200
    expect thief.post("/login", login).status() == 401
  })
}

test "of two changes and a login that race, only one change leaves a way in" {
  with_election(manager => {
    (clients, passwords) = ([manager, log_in("meg")], ["first new password", "second new password"])
    replies = simulate(only: [], () => tasks.map_index(3, i => if i < 2 {
      change_password(clients[i], "meg password", passwords[i])
    } else {
      request_login("meg", "meg password")
    }))

    expect replies[..2].count(reply => reply.status() == 200) == 1
    for i, reply in replies {
      if reply.status() == 200 {
        expect as_user("meg").with_login(reply).get("/trays").status()
          == if i < 2 { 200 } else { 401 }
      }
    }

    for i, password in passwords {
      expect (request_login("meg", password).status() == 200) == (replies[i].status() == 200)
    }
  })
}

test "whatever fails, a password and its tokens end together" {
  set_time_limit(5m)
  with_election(manager => {
    reply = simulate(() => change_password(manager, "meg password", "another password"))
    kill()
    start([])
    was_saved = request_login("meg", "another password").status() == 200
    expect was_saved or reply.end is not :status(200)
    old_status = if was_saved { 401 } else { 200 }
    expect manager.get("/trays").status() == old_status
    expect request_login("meg", "meg password").status() == old_status
  })
}
