// The public running order. It's worked out from the list at each call, and never saved.
import server/backend { Now }
import ../share/positions { Position }
import ./access
import ./lineup
import ./rotation
import ./rows { Matter }
import ./state { State }

pub data Speaker {
  key ticket: Int,
  name: Text,
  position: Position,
  is_carried_over: Bool,
  donors: List<Text>,
  has_room: Bool,  // Whether they're a spokesperson who can take another gift.
  minutes: Int,
}

pub data Podium { speaker: Speaker, started: Moment }
pub data Board { podium: Podium?, order: List<Speaker>, passed_over: List<Speaker> }

export query show(db: State, matter_id: Int) -> Board by anyone {
  matter = access.matter(db, matter_id)
  order = rotation.running_order(lineup.waiting(db, matter_id), lineup.last_position(db, matter_id))
  Board {
    podium: lineup.at_podium(db, matter_id).map(((ticket, speech)) => {
      Podium { speaker: speaker(db, matter, ticket), started: speech.started }
    }),
    order: order.map(candidate => speaker(db, matter, candidate.ticket)),
    passed_over: lineup.passed_over(db, matter_id).map(ticket => speaker(db, matter, ticket)),
  }
}

// Pages set their clocks by this, so that every screen in the room shows the same countdown.
export query time(now: Now) -> Moment by anyone { now }

fn speaker(db: State, matter: Matter, ticket: Int) -> Speaker {
  entry = db.entries.get(ticket) else panic("every speaker is on the list")
  Speaker {
    ticket,
    name: entry.name,
    position: entry.position,
    is_carried_over: entry.is_carried_over(matter),
    donors: lineup.donor_names(db, ticket),
    has_room: entry.is_spokesperson and lineup.donor_count(db, ticket) < matter.details.max_donors,
    minutes: lineup.pooled_minutes(db, matter, ticket),
  }
}
