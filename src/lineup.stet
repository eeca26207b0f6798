// Reads from the store who is waiting on a matter.
import ./rotation { Candidate }
import ./state { State }

pub fn waiting(db: State, matter_id: Int) -> List<Candidate> {
  entries = db.entries.all_with_key(it => it.matter, matter_id).to_list()
  entries.map(((ticket, entry)) => {
    Candidate { ticket, position: entry.position, first_hearing: entry.first_hearing }
  })
}
