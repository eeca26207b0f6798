// The public record of what has happened on a matter.
import time
import ../share/positions { Position }
import ../share/stages { Plan }
import ./access
import ./lineup
import ./rows { FinishedRecess, Incident, Speech }
import ./state { State }

// `length` leaves out the pauses, and `paused` is none if there weren't any.
pub data Spoken {
  turn: Int,
  donors: List<Text>,
  minutes: Int,
  length: time.Seconds,
  paused: time.Seconds?,
}

// `spokesperson` is whoever lost the duplicate's minutes.
pub data Struck { repeated: Text, spokesperson: Text? }

pub type Event = spoke(Spoken) | not_here | struck_out(Struck) | removed | recess(time.Seconds)

// For a speech or a recess, `at` is when it started. `hearing` is none for a strike or a removal
// between hearings, and only a recess has no name or position.
pub data Row { hearing: Int?, at: Moment, name: Text?, position: Position?, event: Event }

// `closed` is none for the hearing that's in session.
pub data Held { key number: Int, plan: Plan, closed: Moment? }

// The rows are in the order that they happened.
pub data Record { hearings: List<Held>, rows: List<Row> }

export query show(db: State, matter_id: Int) -> Record by anyone {
  // No missed call, strike or removal is left out.
  claim if succeeds {
    every number: Int {
      if db.incidents.row((matter_id, number)) is some(incident) {
        any row in result.rows { tells_of(row, incident) }
      }
    }
  }

  // Nor is a finished recess.
  claim if succeeds {
    every hearing: Int {
      every number: Int {
        if db.recesses.row((matter_id, hearing, number)) is some(recess) {
          any row in result.rows { tells_of_recess(row, hearing, recess) }
        }
      }
    }
  }

  // Nor is a recorded speech, with its time spoken and its time paused.
  claim if succeeds {
    every ticket: Int {
      if db.entries.row(ticket)?.matter_id == matter_id
          and db.speeches.row(ticket) is some(speech)
          and speech.ended is some(ended)
          and speech.adds_up() {
        any row in result.rows { tells_of_speech(row, speech, ended) }
      }
    }
  }

  Record { hearings: held(db, matter_id), rows: in_order(db, matter_id) }
}

fn held(db: State, matter_id: Int) -> List<Held> {
  matter = access.matter(db, matter_id)
  var hearings = db.closed_hearings.all().under(matter_id).map(row => {
    Held { number: row.key().1, plan: row.value().plan, closed: row.value().closed }
  })

  if matter.stage is :in_session(plan) {
    hearings.push(Held { number: matter.hearing, plan, closed: none })
  }

  hearings
}

// How far a matter had got once a row began, counting that row. Rows are sorted by these fields in
// turn, and not by their times, which can tie or be set back. An incident needs only the first, so
// it comes before every recess and speech that counts it, and a recess likewise needs no turn.
data Progress { incidents: Int, hearing: Int = 0, recesses: Int = 0, turn: Int = 0 }

Progress is Ordered

fn in_order(db: State, matter_id: Int) -> List<Row> {
  var placed = db.incidents.all()
    .under(matter_id)
    .to_list()
    .map((((_, number), incident)) => { (Progress { incidents: number }, incident_row(incident)) })

  placed += db.recesses.all().under(matter_id).to_list().map((((_, hearing, number), recess)) => {
    progress = Progress { incidents: recess.incidents_before, hearing, recesses: number }
    (progress, recess_row(hearing, recess))
  })

  placed += placed_speeches(db, matter_id)
  placed.sorted_by(((progress, _)) => progress).map(((_, row)) => copy row)
}

fn placed_speeches(db: State, matter_id: Int) -> List<(Progress, Row)> {
  claim every ticket: Int {
    if db.entries.row(ticket)?.matter_id == matter_id
        and db.speeches.row(ticket) is some(speech)
        and speech.ended is some(ended)
        and speech.adds_up() {
      any placed in result { tells_of_speech(placed.1, speech, ended) }
    }
  }

  lineup.entries(db, matter_id).filter_map(((ticket, entry)) => {
    speech = try db.speeches.get(ticket)
    row = Row {
      hearing: speech.hearing,
      at: speech.started,
      name: entry.name,
      position: speech.position,
      event: :spoke(spoken(speech, try speech.ended, lineup.donor_names(db, ticket))),
    }

    progress = Progress {
      incidents: speech.incidents_before,
      hearing: speech.hearing,
      recesses: speech.recesses_before,
      turn: speech.turn,
    }

    some((progress, row))
  })
}

// The times are rounded here, so that the figures on a page add up.
fn spoken(speech: Speech, ended: Moment, take donors: List<Text>) -> Spoken {
  claim if speech.ended == ended and speech.adds_up() { has_true_times(result, speech, ended) }

  length = speech.timer.time_spoken(speech.started, ended)
  paused = ended - speech.started - length
  Spoken {
    turn: speech.turn,
    donors,
    minutes: speech.minutes,
    length: length.round_down(1s),
    paused: if speech.timer.pauses > 0 { paused.round_down(1s) } else { none },
  }
}

fn recess_row(hearing: Int, recess: FinishedRecess) -> Row {
  length = (recess.ended - recess.started).round_down(1s)
  Row { hearing, at: recess.started, name: none, position: none, event: :recess(length) }
}

fn incident_row(incident: Incident) -> Row {
  Row {
    hearing: incident.hearing,
    at: incident.at,
    name: incident.name,
    position: incident.position,
    event: match incident.kind {
      :missed_call => :not_here
      :removed => :removed
      :struck_out(strike) =>
        :struck_out(Struck { repeated: strike.original_name, spokesperson: strike.spokesperson })
    },
  }
}

spec fn tells_of(row: Row, incident: Incident) -> Bool {
  is_same_event = match (row.event, incident.kind) {
    (:not_here, :missed_call) | (:removed, :removed) => true
    (:struck_out(shown), :struck_out(strike)) =>
      shown.repeated == strike.original_name and shown.spokesperson == strike.spokesperson
    else => false
  }

  is_same_event
    and row.hearing == incident.hearing
    and row.at == incident.at
    and row.name == incident.name
    and row.position == incident.position
}

spec fn tells_of_recess(row: Row, hearing: Int, recess: FinishedRecess) -> Bool {
  row.hearing == hearing
    and row.at == recess.started
    and row.event is :recess(length)
    and length == (recess.ended - recess.started).round_down(1s)
}

spec fn tells_of_speech(row: Row, speech: Speech, ended: Moment) -> Bool {
  row.at == speech.started and row.event is :spoke(shown) and has_true_times(shown, speech, ended)
}

// Time spoken and time paused make up the whole speech, and each is then rounded down.
spec fn has_true_times(shown: Spoken, speech: Speech, ended: Moment) -> Bool {
  last_stretch = if speech.timer.is_paused {
    0s
  } else {
    ended - (speech.timer.switched else speech.started)
  }

  charged = speech.timer.charged + last_stretch
  shown.turn == speech.turn
    and shown.length == charged.round_down(1s)
    and (shown.paused else 0s) == (ended - speech.started - charged).round_down(1s)
}
