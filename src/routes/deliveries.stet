// The deliveries that the manager expects, and how many envelopes each really brought.
import error
import json { Json }
import server/http { Created, Reply, Request, Response, Staff }
import server/verbs { Verbs }
import ../schedule
import ../state { database, Delivery }
import ../trays { Envelopes, Trays }
import ./counts
import ./refusals

const max_deliveries = 1_000

pub fn add_routes(edit router: http.Router<Text>) {
  router.read("GET /deliveries", list)
  router.write("POST /deliveries", add)
  router.write("PUT /deliveries/:id", change)
  router.write("DELETE /deliveries/:id", remove)
  router.write("PUT /deliveries/:id/count", count)
}

data Expectation is Json { due_at: Moment, expected: Envelopes }
data DeliveryCount is Json { received: Envelopes, trays: Trays? }
data DeliveryView is Json { id: Text, due_at: Moment, expected: Int, received: Int? }
data DeliveryList is Json { deliveries: List<DeliveryView> }

fn view(id: Str, delivery: Delivery) -> DeliveryView {
  DeliveryView {
    id,
    due_at: delivery.due_at,
    expected: delivery.expected,
    received: delivery.received,
  }
}

fn list(_: Staff<Text>, request: Request) -> DeliveryList {
  database.read(request, state => {
    views = state.deliveries.all().to_list().map(((id, delivery)) => view(id, delivery))
    DeliveryList { deliveries: views.sorted_by(delivery => delivery.due_at) }
  })
}

fn add(manager: Staff<Text>, request: Request, new: Expectation) -> Response {
  database.write(request, manager, (state, tx) => {
    if state.deliveries.size() >= max_deliveries {
      fail refusals.over_quota(max_deliveries, "deliveries")
    }

    id = tx.new_id()
    delivery = Delivery { due_at: new.due_at, expected: new.expected }
    state.deliveries.insert(id, delivery)
    Created(view(id, delivery)).respond()
  })
}

fn change(manager: Staff<Text>, request: Request, id: Str, new: Expectation) -> Response {
  database.write(request, manager, (state, _) => {
    saved = error.found(state.deliveries.get(id))
    delivery = Delivery { ..saved, due_at: new.due_at, expected: new.expected }
    state.deliveries.put(id, delivery)
    http.json_of(200, view(id, delivery))
  })
}

fn remove(manager: Staff<Text>, request: Request, id: Str) -> Response {
  database.write(request, manager, (state, _) => {
    if error.found(state.deliveries.get(id)).received is not none {
      fail error.conflict(
        "a delivery that has been counted stays on record",
        code: "already_counted",
      )
    }

    state.deliveries.remove(id)
    http.empty(204)
  })
}

fn count(manager: Staff<Text>, request: Request, id: Str, counted: DeliveryCount) -> Response {
  database.write(request, manager, (state, _) => {
    var delivery = error.found(state.deliveries.get(id))
    earlier = delivery.received else 0
    if counted.trays is some(trays) {
      counts.check_can_recount(state)
      state.ledger.receive_with_recount(counted.received, earlier, trays) catch e {
        fail refusals.of_count(e)
      }
    } else {
      state.ledger.receive(counted.received, earlier) catch e { fail refusals.of_count(e) }
      if schedule.running(state) is some(session)
          and session.envelopes > state.ledger.trays.waiting.at(session.step) {
        fail error.conflict("the running session has those envelopes", code: "session_running")
      }
    }

    delivery.received = counted.received
    state.deliveries.put(id, delivery)
    http.json_of(200, view(id, delivery))
  })
}
