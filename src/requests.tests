// What tests ask of the server, and how they read its replies. A helper that returns a `Reply`
// leaves it to the test, and the others expect their request to succeed.
import json
import server/scenarios { Reply, TestClient, anonymous, as_user }
import ./election { Election }
import ./samples { march, morning, on_march }
import ./spans { Span }
import ./steps { Step }
import ./trays { Trays }

// The status and the code of a refusal, as in "409 no_work".
pub fn refusal(reply: Reply) -> Text { "{reply.status()} {reply.text_at("error")}" }

// People

pub fn request_login(name: Str, password: Str) -> Reply {
  anonymous().post("/login", json.object().put("name", name).put("password", password).finish())
}

pub fn log_in(name: Str) -> TestClient {
  as_user(name).with_login(request_login(name, "{name} password"))
}

pub fn change_password(client: TestClient, old_password: Str, new_password: Str) -> Reply {
  body = json.object().put("old_password", old_password).put("new_password", new_password)
  client.put("/me/password", body.finish())
}

// Signs up a worker, or an observer if there's no affiliation.
pub fn sign_up(name: Str, affiliation: Str? = none) -> TestClient {
  login = json.object().put("name", name).put("password", "{name} password")
  body = match affiliation {
    some(declared) => login.put("role", "worker").put("affiliation", declared)
    none => login.put("role", "observer")
  }

  as_user(name).with_login(anonymous().post("/join", body.finish()))
}

pub fn id_of(client: TestClient) -> Text { client.get("/me").text_at("id") }

pub fn let_in(manager: TestClient, client: TestClient) {
  expect manager.post("/people/{id_of(client)}/approve", "").status() == 200
}

// Returns an approved worker, who is free until counting day.
pub fn hire(manager: TestClient, name: Str, affiliation: Str) -> TestClient {
  worker = sign_up(name, affiliation)
  let_in(manager, worker)
  expect offer_hours(worker, [on_march(1, 0, 240)]).status() == 200
  worker
}

// Returns an approved observer.
pub fn accredit(manager: TestClient, name: Str) -> TestClient {
  observer = sign_up(name)
  let_in(manager, observer)
  observer
}

// The room and the post

pub fn set_election(manager: TestClient, election: Election) {
  expect manager.put("/election", json.encode(election)).status() == 200
}

pub fn request_slots(manager: TestClient, slots: List<Span>) -> Reply {
  manager.put("/slots", json.object().put("slots", slots).finish())
}

pub fn open_slots(manager: TestClient, slots: List<Span>) {
  expect request_slots(manager, slots).status() == 200
}

pub fn open_mornings(manager: TestClient, days: [Int]) {
  open_slots(manager, days.map(day => morning(day)))
}

// Returns the delivery's id.
pub fn expect_delivery(manager: TestClient, due_at: Moment, expected: Int) -> Text {
  body = json.object().put("due_at", "{due_at}").put("expected", expected).finish()
  manager.post("/deliveries", body).text_at("id")
}

pub fn count_delivery(manager: TestClient, id: Str, received: Int) {
  body = json.object().put("received", received).finish()
  expect manager.put("/deliveries/{id}/count", body).status() == 200
}

pub fn count_with_trays(manager: TestClient, id: Str, received: Int, trays: Trays) -> Reply {
  body = json.object().put("received", received).put("trays", trays).finish()
  manager.put("/deliveries/{id}/count", body)
}

// Counts in a delivery that has just come, and returns its id.
pub fn receive(manager: TestClient, envelopes: Int) -> Text {
  id = expect_delivery(manager, march(1, 8), envelopes)
  count_delivery(manager, id, envelopes)
  id
}

// Sessions

pub fn request_session(manager: TestClient, step: Step, span: Span) -> Reply {
  times = json.object().put("starts_at", "{span.starts_at}").put("ends_at", "{span.ends_at}")
  manager.post("/sessions", times.put("step", step.name).finish())
}

// Returns the session's id.
pub fn book_session(manager: TestClient, step: Step, span: Span) -> Text {
  request_session(manager, step, span).text_at("id")
}

pub fn start_session(manager: TestClient, id: Str) -> Reply {
  manager.post("/sessions/{id}/start", "")
}

pub fn cancel_session(manager: TestClient, id: Str) {
  expect manager.post("/sessions/{id}/cancel", "").status() == 200
}

pub fn request_replacement(client: TestClient, id: Str, worker_id: Str, stand_in_id: Str) -> Reply {
  body = json.object().put("worker", worker_id).put("stand_in", stand_in_id)
  client.post("/sessions/{id}/replace", body.finish())
}

pub fn finish_session(manager: TestClient, id: Str, passed: Int, set_aside: Int) -> Reply {
  counts = json.object().put("passed", passed).put("set_aside", set_aside)
  manager.post("/sessions/{id}/finish", counts.finish())
}

// Each session's status, envelopes and tables, as in "planned 400/2, planned 400/1".
pub fn sizes() -> Text {
  listed = anonymous().get("/sessions")
  each_size = List.filled_by(listed.int_at("sessions.size"), i => {
    at = "sessions.{i}"
    (envelopes, tables) = (listed.int_at("{at}.envelopes"), listed.int_at("{at}.tables"))
    "{listed.text_at("{at}.status")} {envelopes}/{tables}"
  })

  each_size.join(", ")
}

// Each session's pairs, as in "ann+bob cat+dan, nobody".
pub fn seating(manager: TestClient, ids: [Text]) -> Text {
  each_session = ids.map(id => {
    detail = manager.get("/sessions/{id}")
    pairs = List.filled_by(detail.int_at("tables"), at => {
      "{detail.text_at("pairs.{at}.0.name")}+{detail.text_at("pairs.{at}.1.name")}"
    })

    if pairs.is_empty() { "nobody" } else { pairs.join(" ") }
  })

  each_session.join(", ")
}

// The rota

pub fn offer_hours(worker: TestClient, hours: List<Span>) -> Reply {
  worker.put("/me/hours", json.object().put("hours", hours).finish())
}

pub fn set_limit(worker: TestClient, max_hours: Str) -> Reply {
  worker.put("/me/limit", "\{\"max_hours\":{max_hours}}")
}

pub fn answer(worker: TestClient, id: Str, word: Str) -> Reply {
  worker.put("/me/shifts/{id}", json.object().put("answer", word).finish())
}

// One field of each worker in the rota, as JSON.
pub fn rota(manager: TestClient, field: Str) -> List<Text> {
  shown = manager.get("/rota")
  List.filled_by(shown.int_at("workers.size"), at => shown.json_at("workers.{at}.{field}"))
}
