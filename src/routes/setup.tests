import json
import server/scenarios { anonymous, kill, start }
import ../samples
import ../scenes { with_election, with_server }

with scenarios

test "there's no election until the manager sets one up" {
  with_server(() => {
    expect anonymous().put("/election", json.encode(samples.election())).status() == 401
    expect anonymous().get("/election").status() == 404
  })
}

test "anyone can read the election, even after a crash" {
  with_election(_ => {
    kill()
    start([])
    expect anonymous().get("/election").body == json.encode(samples.election())
  })
}

test "settings that make no sense are refused" {
  with_election(manager => {
    for (good, bad) in [
      (`"Blue"`, `"red "`),
      (`,"Blue","Green"`, ""),
      (`"notice_hours":24`, `"notice_hours":0`),
      (`"per_table_hour":100`, `"per_table_hour":0`),
    ] {
      body = json.encode(samples.election()).replace(good, bad)
      expect manager.put("/election", body).status() == 400
    }
  })
}

fn settings_with(affiliations: [Str]) -> Text {
  json.encode(samples.election()).replace(`["Red","Blue","Green"]`, json.encode(affiliations))
}

test "look-alike affiliations are refused as Red and red are" {
  with_election(manager => {
    usual = manager.put("/election", settings_with(["Red", "red"]))
    for (one, other) in [
      ("Red Party", "Red  Party"),
      ("Red Party", "redparty"),
      ("Red Party", "Red\u{a0}Party"),
      ("Red", "Red\u{200b}"),
      ("Blue", "\u{200b}"),
    ] {
      reply = manager.put("/election", settings_with([one, other]))
      expect reply.status() == 400 and reply.body == usual.body
    }

    expect manager.put("/election", settings_with(["Red Party", "Red Party 2"])).status() == 200
    expect anonymous().get("/election").json_at("affiliations") == `["Red Party","Red Party 2"]`
  })
}
