// Shows that the room's capacity allows for any seating of willing workers.
import ../election { Election }
import ../pairing { Pair, Worker }
import ../promises
import ../room { Room }
import ../schedule
import ../spans { Span }
import ../state { State }

pub proof fn willing_can_staff(
  state: State,
  election: Election,
  room: Room,
  tables: [Pair],
  span: Span,
) {
  require schedule.is_room_of(state, election, room), promises.only_workers_offer_hours(state)
  require promises.are_willing(state, tables, span)
  claim room.can_staff(tables.size, span)

  pairing.any_seating_can_fill(tables, room.free_workers(span))
}
