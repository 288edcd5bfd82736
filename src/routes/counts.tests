import server/scenarios
import ../requests { receive, refusal }
import ../samples { piles }
import ../scenes { with_election }

with scenarios

test "a recount is taken only if it accounts for every envelope" {
  with_election(manager => {
    _ = receive(manager, 100)
    short = manager.put("/trays", json.encode(piles(99, 0, 0)))
    expect refusal(short) == "409 does_not_add_up"
    expect short.text_at("message") == "the trays hold 99 envelopes, but 100 were received"

    counted = json.encode(piles(99, 0, 0, set_aside: 1))
    expect manager.put("/trays", counted).status() == 200
    expect manager.get("/trays").json_at("trays") == counted
  })
}
