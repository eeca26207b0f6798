// The matters before the city, which clerks post and anyone may read.
import calls { Edit }
import server/backend { Staff }
import ../share/details { Details }
import ../share/positions { Position }
import ../share/stages { Recesses }
import ./access
import ./hearings { Sitting }
import ./lineup
import ./rows { Matter }
import ./state { State }

pub data Notice { key id: Int, details: Details, sitting: Sitting, recesses: Recesses }

pub data Turnout { key position: Position, residents: Int }

// Donors count too, and have been heard once their spokesperson has.
pub data Listing { notice: Notice, turnout: List<Turnout>, heard: Int }

// Gives the matters that are in session first, and then those whose hearings come soonest.
export query list(db: State) -> List<Listing> by anyone {
  newest_first = db.matters.all().reversed().keys().map(id => listing(db, id))
  newest_first.sorted_by(it => match it.notice.sitting.stage {
    :in_session(plan) => (0, plan.starts)
    :scheduled(plan) => (1, plan.starts)
    :unscheduled => (2, Moment.epoch())
    :concluded => (3, Moment.epoch())
  })
}

export query one(db: State, id: Int) -> Notice by anyone { notice(db, id) }

export mutation post(_: Staff, edit db: State, details: Details) -> Int {
  id = db.matters.size() + 1  // Matters are never removed, so this number is free.
  db.matters.insert(id, Matter { details })
  id
}

export mutation update(_: Staff, edit db: State, id: Int, change: Edit<Details>) -> Details {
  matter = access.matter(db, id)
  details = change.over(matter.details)
  has_begun = db.speeches.count_by(it => it.matter, id) > 0
  if has_begun and details.minutes_each != matter.details.minutes_each {
    fail calls.invalid("Someone has already spoken, so everyone else gets the same minutes.")
  }

  db.matters.put(id, Matter { ..matter, details })
  details
}

fn notice(db: State, id: Int) -> Notice {
  Matter { details, hearing, stage, recesses } = access.matter(db, id)
  Notice { id, details, sitting: Sitting { matter_id: id, hearing, stage }, recesses }
}

fn listing(db: State, id: Int) -> Listing {
  (matter, entries) = (access.matter(db, id), lineup.entries(db, id))
  Listing {
    notice: notice(db, id),
    turnout: Position.all.map(position => {
      Turnout { position, residents: entries.count(((_, entry)) => entry.position == position) }
    }),
    heard: entries.count(((ticket, entry)) => lineup.standing(db, matter, ticket, entry) is :heard),
  }
}
