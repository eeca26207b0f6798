// Opens a list that today's rules wouldn't have let anyone save.
import server/private_rows { Private }
import server/rules
import server/saved_state
import server/scenarios
import server/store
import ../share/details { Details }
import ../share/positions { Position }
import ./account { signed_in }
import ./chamber { Chamber, refusal }
import ./main { play_on }
import ./registration
import ./rows { Address, Entry, EntryIndexes, Matter, UserName }
import ./state

// These tables are stored as the real State's are, but have no rules.
type EarlierState {
  matters: store.Table<Int, Matter> = store.Table(),
  last_ticket: Int = 0,
  entries: store.Table<Int, Entry, store.InMemory, EntryIndexes> = store.Table(),
  addresses: store.Table<Int, Private<Address>> = store.Table(),
}

EarlierState is store.Tables

EarlierState is saved_state.Stored {
  keeps_members = true
  keeps_jobs = true

  fn rules(_before: EarlierState, _after: EarlierState, edit _tx: saved_state.Tx) {}
}

fn save_two_cards() {
  database = saved_state.Database<EarlierState>.new()
  cards: [(UserName, Position)] = [("José", :support), ("Jose", :oppose)]
  with saved_state.Store = database.open(state.store_options) {
    database.change(rules.no_caller(), (db, _) => {
      db.matters.put(1, Matter { details: Details { title: "Mill Street" } })
      for (name, position) in cards {
        db.last_ticket += 1
        entry = Entry { matter_id: 1, resident_id: none, name, position, first_hearing: 1 }
        db.entries.put(db.last_ticket, entry)
        db.addresses.put(db.last_ticket, Private<Address>("", "2 Desk Row"))
      }
    })
  }
}

fn upgraded_server() -> u8 {
  save_two_cards() catch e { panic("couldn't save the earlier list: {e}") }
  main.main()
}

test "two cards that were saved before their names counted as one both keep their turn"
    with scenarios {
  play_on(upgraded_server, () => {
    chamber = Chamber { clerk: signed_in("admin"), id: 1 }
    expect chamber.order() == ["José", "Jose"]
    chamber.clerk.send(Server.registration.change_position(1, :neutral))
    chamber.clerk.send(Server.registration.change_position(2, :support))
    _ = chamber.clerk.send(Server.registration.register(1, :oppose, "1 Elm Street"))
    third_card = Server.registration.register_at_desk(1, "JOSE", :oppose, "2 Desk Row")
    expect refusal(chamber.clerk, third_card).starts_with("That name is on the list.")

    chamber.open()
    for _ in 0..3 { chamber.hear_next() }
    expect chamber.rows().map(row => row.name else "") == ["Jose", "Admin", "José"]
  })
}
