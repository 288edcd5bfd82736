import server/scenarios
import ../requests { hire, let_in, offer_hours, refusal, sign_up }
import ../samples { on_march }
import ../scenes { with_election }

with scenarios

test "offers are joined where they touch, and replace the earlier ones" {
  with_election(manager => {
    ann = hire(manager, "ann", "Red")
    expect offer_hours(ann, [on_march(4, 9, 10), on_march(3, 12, 17), on_march(3, 9, 12)]).status()
      == 200
    expect ann.get("/me/hours").body
      == json.encode(OfferedHours { hours: [on_march(3, 9, 17), on_march(4, 9, 10)] })
    expect offer_hours(ann, []).int_at("hours.size") == 0

    backward = `{"hours":[{"starts_at":"2027-03-03T10:00:00Z","ends_at":"2027-03-03T09:00:00Z"}]}`
    expect ann.put("/me/hours", backward).status() == 400
  })
}

test "only an approved worker can offer hours" {
  with_election(manager => {
    expect refusal(offer_hours(sign_up("ann", "Red"), [])) == "403 not_approved"
    olga = sign_up("olga")
    let_in(manager, olga)
    for client in [olga, manager] { expect refusal(offer_hours(client, [])) == "403 wrong_role" }
  })
}
