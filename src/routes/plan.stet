// The times when the room can be used, and the sessions that the service would put in them.
import error
import json { Json }
import server/http { Anyone, Request, Response, Staff }
import server/verbs { Verbs }
import ../booking
import ../projection { Shortfall }
import ../proposal { Proposal }
import ../spans { Span }
import ../state { database, State }
import ../steps { Step }
import ./freshness
import ./refusals
import ./sessions

pub fn add_routes(edit router: http.Router<Text>) {
  router.read("GET /slots", list_slots)

  // allow(mass-assignment): the sender chooses both ends of a Span.
  router.write("PUT /slots", set_slots)
  router.read("GET /plan", preview)
  router.write("POST /plan", book)
}

type Slots = List<Span> where it.size <= 500
data SlotList is Json { slots: Slots }

// Workers need these to know which hours to offer.
fn list_slots(_: Anyone, request: Request) -> SlotList {
  database.read(request, state => SlotList { slots: state.slots.all().values() })
}

fn set_slots(manager: Staff<Text>, request: Request, wanted: SlotList) -> Response {
  slots = wanted.slots.sorted_by(slot => slot.starts_at)
  if any i in 1..slots.size { slots[i - 1].overlaps(slots[i]) } {
    fail error.bad_request("slots can't overlap")
  }

  database.write(request, manager, (state, _) => {
    state.slots.clear()
    for slot in slots { state.slots.insert(slot.starts_at, slot) }
    http.json_of(200, SlotList { slots })
  })
}

// It has an id once it's booked.
data NewSession { id: Text? = none, step: Step, starts_at: Moment, ends_at: Moment, envelopes: Int }
data PlanView is Json { sessions: List<NewSession>, still_needed: List<Shortfall> }

fn proposal_for(state: State, now: Moment) -> Proposal {
  election = state.election else fail refusals.of_session(:no_election)
  proposal.propose(state, election, now)
}

fn view(plan: Proposal) -> PlanView {
  added = plan.additions.map(addition => NewSession {
    step: addition.step,
    starts_at: addition.span.starts_at,
    ends_at: addition.span.ends_at,
    envelopes: addition.envelopes,
  })

  PlanView { sessions: added, still_needed: plan.still_needed }
}

fn preview(_: Staff<Text>, request: Request) -> PlanView {
  now = Clock.now()
  database.read(request, state => view(proposal_for(state, now)))
}

fn book(manager: Staff<Text>, request: Request) -> Response {
  database.write(request, manager, (state, tx) => {
    freshness.catch_up(edit state, tx.now)
    plan = proposal_for(state, tx.now)
    sessions.check_quota(state, adding: plan.additions.size)
    var booked = view(plan)
    spec revised = state
    for at, addition in plan.additions {
      invariant booking.only_announces(revised, state, tx.now)

      id = tx.new_id()
      booking.announce(edit state, id, addition.step, addition.span, tx.now) catch _ {
        panic("a proposal uses only slots that can be booked")
      }

      booked.sessions[at].id = id
    }

    http.json_of(200, booked)
  })
}
