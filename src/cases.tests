// The office that the rota's tests start from. Monday is March 8, and Tuesday March 9.
import json
import server/scenarios { Reply, TestClient }
import ./election { Election }
import ./limits { MaxHours }
import ./samples { on_march }
import ./scenes { hire, receive, request_session, with_election }
import ./spans { Span }

pub fn monday(from_hour: Int, to_hour: Int) -> Span { on_march(8, from_hour, to_hour) }

pub fn tuesday(from_hour: Int, to_hour: Int) -> Span { on_march(9, from_hour, to_hour) }

// The room has one table, which does 100 envelopes an hour at every step.
pub fn one_table(max_hours: MaxHours? = none) -> Election {
  var election = Election { ..samples.election(), tables: 1, max_hours }
  election.speeds.opening.per_table_hour = 100
  election.speeds.flattening.per_table_hour = 100
  election
}

pub fn set_election(manager: TestClient, election: Election) {
  expect manager.put("/election", json.encode(election)).status() == 200
}

// Hires the first few of ann, bob, cat and dan, and counts in one delivery.
pub fn with_office(election: Election, workers: Size, envelopes: Int, scene: fn(TestClient)) {
  with_election(manager => {
    set_election(manager, election)
    everyone = [("ann", "Red"), ("bob", "Blue"), ("cat", "Red"), ("dan", "Blue")]
    for (name, party) in everyone[..workers] { _ = hire(manager, name, party) }
    _ = receive(manager, envelopes)
    scene(manager)
  })
}

// Books a session for checking, and returns its id.
pub fn book(manager: TestClient, span: Span) -> Text {
  request_session(manager, :checking, span).text_at("id")
}

// Each session's pairs, as in "ann+bob cat+dan, nobody".
pub fn seating(manager: TestClient, ids: [Text]) -> Text {
  each_session = ids.map(id => {
    detail = manager.get("/sessions/{id}")
    pairs = List.filled_by(detail.int_at("tables"), at => {
      "{detail.text_at("pairs.{at}.0.name")}+{detail.text_at("pairs.{at}.1.name")}"
    })

    if pairs.is_empty() { "nobody" } else { pairs.join(" ") }
  })

  each_session.join(", ")
}

pub fn set_limit(worker: TestClient, max_hours: Str) -> Reply {
  worker.put("/me/limit", "\{\"max_hours\":{max_hours}}")
}

pub fn answer(worker: TestClient, id: Str, word: Str) -> Reply {
  worker.put("/me/shifts/{id}", json.object().put("answer", word).finish())
}

// One field of each worker in the rota, as JSON.
pub fn rota(manager: TestClient, field: Str) -> List<Text> {
  shown = manager.get("/rota")
  List.filled_by(shown.int_at("workers.size"), at => shown.json_at("workers.{at}.{field}"))
}
