// The public running order. It's worked out from the list at each call, and never saved.
import ../share/positions { Position }
import ./access
import ./lineup
import ./rotation
import ./rows { Matter }
import ./state { State }

pub data Speaker {
  key ticket: Int,
  name: Text,
  position: Position,
  is_carried_over: Bool,
  minutes: Int,
}

pub data Board { order: List<Speaker> }

export query show(db: State, matter_id: Int) -> Board by anyone {
  matter = access.matter(db, matter_id)
  order = rotation.running_order(lineup.waiting(db, matter_id), none)
  Board { order: order.map(candidate => speaker(db, matter, candidate.ticket)) }
}

fn speaker(db: State, matter: Matter, ticket: Int) -> Speaker {
  entry = db.entries.get(ticket) else panic("every speaker is on the list")
  Speaker {
    ticket,
    name: entry.name,
    position: entry.position,
    is_carried_over: entry.is_carried_over(matter),
    minutes: matter.details.minutes_each,
  }
}
