// The matters before the city, which clerks post and anyone may read.
import server/backend { Staff }
import ../share/details { Details }
import ./rows { Matter }
import ./state { State }

pub data Notice { key id: Int, details: Details }

// Gives the newest first.
export query list(db: State) -> List<Notice> by anyone {
  db.matters.all().reversed().map(row => Notice { id: row.key(), details: row.value().details })
}

export mutation post(_: Staff, edit db: State, details: Details) -> Int {
  id = db.matters.size() + 1  // Matters are never removed, so this number is free.
  db.matters.insert(id, Matter { details })
  id
}
