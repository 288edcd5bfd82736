import server/scenarios { TestClient, anonymous, as_user, kill, power_loss, start }
import ./requests { book_session, change_password, hire, log_in, receive, refusal, request_login }
import ./samples { morning }
import ./scenes { with_election }

with scenarios

fn start_with(name: Str) {
  start(["MANAGER_NAME={name}", "MANAGER_PASSWORD={name} password"])
}

test "a new manager replaces the earlier one, who can't be brought back" {
  with_election(meg => {
    (ann, _) = (hire(meg, "ann", "Red"), hire(meg, "bob", "Blue"))
    _ = receive(meg, 300)
    session = book_session(meg, :checking, morning(3))
    paths = ["/election", "/people", "/trays", "/sessions", "/sessions/{session}"]
    shown = paths.map(path => meg.get(path).body)

    for name in ["max", "meg", "MEG", "max"] {
      power_loss()
      start_with(name)
      max = log_in("max")
      expect paths.map(path => max.get(path).body) == shown
      expect refusal(request_login("meg", "meg password")) == "401 bad_password"
      expect request_login("MEG", "MEG password").status() == 401
      expect meg.get("/trays").status() == 401
      expect change_password(meg, "meg password", "another password").status() == 401
      expect ann.get("/me/shifts").int_at("shifts.size") == 1
    }

    application = `{"name":"meg","password":"meg password","role":"observer"}`
    expect refusal(anonymous().post("/join", application)) == "409 taken"
  })
}

test "a start that adds nobody leaves the manager as she was" {
  with_election(meg => {
    ann = hire(meg, "ann", "Red")
    for (name, password) in [
      ("", "max password"),
      ("ann", "ann password"),
      ("max", "short"),
      ("max", ""),
    ] {
      start(["MANAGER_NAME={name}", "MANAGER_PASSWORD={password}"])
      expect meg.get("/trays").status() == 200 and ann.get("/trays").status() == 403
    }

    // A refused password didn't use up the name.
    start_with("max")
    expect log_in("max").get("/trays").status() == 200 and meg.get("/trays").status() == 401
  })
}

test "whatever fails as a manager is replaced, there's exactly one" {
  set_time_limit(5m)
  with_election(meg => {
    simulate(() => start_with("max"))
    kill()
    start_with("meg")
    was_added = request_login("max", "max password").status() == 200
    old_status = if was_added { 401 } else { 200 }
    expect meg.get("/trays").status() == old_status
    expect request_login("meg", "meg password").status() == old_status
  })
}

type Candidate = meg | max | mia
type Event = start_with(Candidate) | new_password | another_login

test "only the last new manager's latest password and its tokens ever work" (events: [Event; 8]) {
  set_time_limit(5m)
  with_election(first => {
    var used_names: List<Text> = ["meg"], login: (Text, Text) = ("meg", "meg password")
    var clients: List<TestClient> = [first]
    var ended_logins = List<(Text, Text)>(), ended_clients = List<TestClient>()
    for i, event in events {
      earlier = copy login
      match event {
        :start_with(candidate) => {
          start_with(candidate.name)
          if not used_names.has(candidate.name) {
            used_names.push(candidate.name)
            login = (candidate.name, "{candidate.name} password")
          }
        }
        :new_password => {
          expect change_password(clients[0], login.1, "new password {i}").status() == 200
          login.1 = "new password {i}"
        }
        :another_login => {}
      }

      if login != earlier {
        ended_logins.push(earlier)
        ended_clients.append(replace(edit clients, []))
      }

      clients.push(as_user(login.0).with_login(request_login(login.0, login.1)))
      expect clients.all(client => client.get("/trays").status() == 200)
      expect ended_clients.all(client => client.get("/trays").status() == 401)
      expect ended_logins.all(((name, password)) => request_login(name, password).status() == 401)
    }
  })
}
