// The public record of what has been heard on a matter.
import time
import ../share/positions { Position }
import ../share/stages { Plan }
import ./access
import ./lineup
import ./state { State }

pub data Spoken {
  key turn: Int,
  hearing: Int,
  name: Text,
  position: Position,
  donors: List<Text>,
  minutes: Int,
  started: Moment,
  length: time.Seconds,
}

// `closed` is none for the hearing that's in session.
pub data Held { key number: Int, plan: Plan, closed: Moment? }

pub data Record { hearings: List<Held>, speeches: List<Spoken> }

export query show(db: State, matter_id: Int) -> Record by anyone {
  Record { hearings: held(db, matter_id), speeches: spoken(db, matter_id) }
}

fn held(db: State, matter_id: Int) -> List<Held> {
  matter = access.matter(db, matter_id)
  var hearings = db.closed_hearings.all().under(matter_id).map(row => {
    Held { number: row.key().1, plan: row.value().plan, closed: row.value().closed }
  })

  if matter.stage is :in_session(plan) {
    hearings.push(Held { number: matter.hearing, plan, closed: none })
  }

  hearings
}

fn spoken(db: State, matter_id: Int) -> List<Spoken> {
  var speeches = List<Spoken>()
  for (ticket, entry) in lineup.entries(db, matter_id) {
    speech = db.speeches.get(ticket) else continue
    ended = speech.ended else continue
    speeches.push(Spoken {
      turn: speech.turn,
      hearing: speech.hearing,
      name: entry.name,
      position: speech.position,
      donors: lineup.donor_names(db, ticket),
      minutes: speech.minutes,
      started: speech.started,
      length: (ended - speech.started).round_down(1s),  // so that the figures on a page add up
    })
  }

  speeches.sorted_by(speech => speech.turn)
}
