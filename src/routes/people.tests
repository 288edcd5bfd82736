import json
import server/scenarios { anonymous }
import ../requests { id_of, let_in, refusal, sign_up }
import ../samples
import ../scenes { with_election }

with scenarios

test "someone joins, is approved, and loses their login when they're removed" {
  with_election(manager => {
    ann = sign_up("ann", "Red")
    id = id_of(ann)
    expect manager.get("/people").json_at("people.0.is_approved") == "false"
    expect ann.post("/people/{id}/approve", "").status() == 403

    let_in(manager, ann)
    expect ann.get("/me").json_at("is_approved") == "true"
    expect manager.delete("/people/{id}").status() == 204
    expect ann.get("/me").status() == 401
    expect manager.get("/people").int_at("people.size") == 0
  })
}

test "a worker has to declare one of the election's affiliations" {
  with_election(_ => {
    for (fields, status) in [
      (`"role":"worker"}`, 400),
      (`"role":"worker","affiliation":"red"}`, 409),
      (`"role":"observer","affiliation":"Red"}`, 400),
      (`"role":"manager"}`, 400),
    ] {
      body = `{"name":"ann","password":"ann password",` + fields
      expect anonymous().post("/join", body).status() == status
    }

    // None of those used up the name.
    expect sign_up("ann", "Red").get("/me").text_at("affiliation") == "Red"
  })
}

test "an affiliation can't be respelled under an approved worker" {
  with_election(manager => {
    let_in(manager, sign_up("ann", "Red"))
    bo = sign_up("bo", "Blue")
    settings = json.encode(samples.election())
    expect refusal(manager.put("/election", settings.replace("Red", "Reds")))
      == "409 affiliation_in_use"
    expect manager.put("/election", settings.replace("Blue", "Blues")).status() == 200
    expect refusal(manager.post("/people/{id_of(bo)}/approve", "")) == "409 unknown_affiliation"
  })
}
