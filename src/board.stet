// The public running order. It's worked out from the list at each call, and never saved.
import server/backend { Now }
import ../share/positions { Position }
import ../share/timers { Timer }
import ./access
import ./lineup
import ./rotation
import ./rows { Matter }
import ./state { State }

pub data Speaker {
  key ticket: Int,
  name: Text,
  position: Position,
  is_carried_over: Bool,
  donors: List<Text>,
  has_room: Bool,  // Whether they're a spokesperson who can take another gift.
  minutes: Int,
}

pub data Podium { speaker: Speaker, started: Moment, timer: Timer }

pub data Board {
  podium: Podium?,
  order: List<Speaker>,
  passed_over: List<Speaker>,
  stranded: List<Speaker>,
}

export query show(db: State, matter_id: Int) -> Board by anyone {
  claim succeeds == (db.matters.row(matter_id) is not none)
  claim if succeeds { lists_just_those_waiting(db, matter_id, result.order) }
  claim if succeeds {
    takes_fair_turns(db, lineup.latest_speech(db, matter_id)?.position, result.order)
  }

  // The podium calls by the same rule.
  claim if succeeds and result.order.size > 0 {
    lineup.is_next(db, matter_id, result.order[0].ticket)
  }

  claim if succeeds {
    every shown in result.order { matches_entry(db, shown) }
  }

  // Nobody's minutes are shown in two places.
  claim if succeeds {
    every shown in result.passed_over { lineup.has_missed_call(db, matter_id, shown.ticket) }
  }

  matter = access.matter(db, matter_id)
  order = rotation.running_order(lineup.waiting(db, matter_id), lineup.last_position(db, matter_id))
  Board {
    podium: lineup.at_podium(db, matter_id).map(((ticket, speech)) => {
      Podium { speaker: speaker(db, matter, ticket), started: speech.started, timer: speech.timer }
    }),
    order: order.map(candidate => speaker(db, matter, candidate.ticket)),
    passed_over: lineup.passed_over(db, matter_id).map(ticket => speaker(db, matter, ticket)),
    stranded: lineup.stranded(db, matter_id).map(ticket => speaker(db, matter, ticket)),
  }
}

// Pages set their clocks by this, so that every screen in the room shows the same countdown.
export query time(now: Now) -> Moment by anyone { now }

fn speaker(db: State, matter: Matter, ticket: Int) -> Speaker {
  entry = db.entries.get(ticket) else panic("every speaker is on the list")
  Speaker {
    ticket,
    name: entry.name,
    position: entry.position,
    is_carried_over: entry.is_carried_over(matter),
    donors: lineup.donor_names(db, ticket),
    has_room: entry.is_spokesperson and lineup.donor_count(db, ticket) < matter.details.max_donors,
    minutes: lineup.pooled_minutes(db, matter, ticket),
  }
}

// ## What's proved of the reply

spec fn lists_just_those_waiting(db: State, matter_id: Int, order: [Speaker]) -> Bool {
  has_everyone = every ticket: Int {
    if lineup.is_waiting(db, matter_id, ticket) {
      any shown in order { shown.ticket == ticket }
    }
  }

  has_nobody_else = every shown in order { lineup.is_waiting(db, matter_id, shown.ticket) }
  has_no_repeat = every i in 0..order.size {
    every j in 0..i { order[j].ticket != order[i].ticket }
  }

  has_everyone and has_nobody_else and has_no_repeat
}

spec fn takes_fair_turns(db: State, last: Position?, order: [Speaker]) -> Bool {
  every i in 0..order.size {
    every j in i..order.size {
      if order[i].position == order[j].position {
        db.entries.row(order[i].ticket) is some(sooner)
          and db.entries.row(order[j].ticket) is some(later)
          and (sooner.first_hearing, order[i].ticket) <= (later.first_hearing, order[j].ticket)
      } else if i == 0 {
        last != order[i].position
      } else {
        order[i - 1].position != order[i].position
      }
    }
  }
}

spec fn matches_entry(db: State, shown: Speaker) -> Bool {
  entry = db.entries.row(shown.ticket) else return false
  matter = db.matters.row(entry.matter_id) else return false
  donors = db.entries.count_by(it => it.given_to, shown.ticket)
  shown.name == entry.name
    and shown.position == entry.position
    and shown.is_carried_over == (entry.first_hearing < matter.hearing)
    and shown.minutes == matter.details.minutes_each * (1 + donors)
}
