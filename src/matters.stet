// The matters before the city, which clerks post and anyone may read.
import calls { Edit }
import server/backend { Staff }
import ../share/details { Details }
import ./access
import ./hearings { Sitting }
import ./rows { Matter }
import ./state { State }

pub data Notice { key id: Int, details: Details, sitting: Sitting }

// Gives the newest first.
export query list(db: State) -> List<Notice> by anyone {
  db.matters.all().reversed().keys().map(id => notice(db, id))
}

export query one(db: State, id: Int) -> Notice by anyone { notice(db, id) }

export mutation post(_: Staff, edit db: State, details: Details) -> Int {
  id = db.matters.size() + 1  // Matters are never removed, so this number is free.
  db.matters.insert(id, Matter { details })
  id
}

export mutation update(_: Staff, edit db: State, id: Int, change: Edit<Details>) -> Details {
  matter = access.matter(db, id)
  details = change.over(matter.details)
  has_begun = db.speeches.count_by(it => it.matter, id) > 0
  if has_begun and details.minutes_each != matter.details.minutes_each {
    fail calls.invalid("Someone has already spoken, so everyone else gets the same minutes.")
  }

  db.matters.put(id, Matter { ..matter, details })
  details
}

fn notice(db: State, id: Int) -> Notice {
  Matter { details, hearing, stage } = access.matter(db, id)
  Notice { id, details, sitting: Sitting { matter_id: id, hearing, stage } }
}
