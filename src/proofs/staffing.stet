// Shows that the room's capacity allows for any seating of willing workers.
import ../election { Election }
import ../pairing { Pair, Worker }
import ../promises
import ../room { Room }
import ../schedule
import ../crew { Crew }
import ../state { State }

pub proof fn willing_can_staff(
  state: State,
  election: Election,
  room: Room,
  crew: Crew,
  tables: [Pair],
) {
  require schedule.is_room_of(state, election, room), promises.only_workers_offer_hours(state)
  require every worker: Worker { crew.offers_by(worker) == room.offers_by(worker, crew.span) }
  require promises.are_willing(state, tables, crew.span)
  claim crew.can_staff(tables.size)

  pairing.any_seating_can_fill(tables, crew.workers())
}
