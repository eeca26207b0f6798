import server/private_rows { Private }
import ../rows { Address, UserName }

test "a disguised name can't be saved, but an account that has one can still register" {
  (name, rule): (UserName, Str) = ("\u{202e}eeL nnA", "no new name is blank or disguised")
  var before = second_hearing()
  expect broken_rule(before, "di", db => db.names.put("di", name)) == rule

  before.names.put("di", name)
  resident_id = each(some("di"), none)
  broken = broken_rule(before, "clerk", db => {
    db.last_ticket = 4
    db.entries.put(4, Entry {
      matter_id: 1,
      resident_id,
      name,
      position: :oppose,
      first_hearing: 2,
    })

    db.addresses.put(4, Private<Address>(resident_id else "", "4 Elm Street"))
  })

  expect broken == if resident_id is none { rule } else { "" }
}

test "nobody can pass as carried over, or take their place to another name" {
  (ticket, forged) = each(
    (4, entry("di", :oppose, first_hearing: 1)),
    (ann, entry("ann", :oppose, first_hearing: 1)),
    (ann, entry("ann", :neutral, first_hearing: 1)),
    (ann, Entry { ..entry("ann", :oppose), name: "di" }),
  )
  expect broken_rule(second_hearing(), "clerk", db => db.entries.put(ticket, forged))
    == "nobody's place is forged"
}

test "a change of position can't lose a place, clear a missed call or end an offer" {
  var before = second_hearing()
  pass_over(edit before, bo)
  genuine = Entry { ..entry("bo", :neutral, first_hearing: 1), missed_hearing: 2 }
  expect broken_rule(before, "bo", db => db.entries.put(bo, genuine)) == ""
  for forged in [
    Entry { ..genuine, first_hearing: 2 },
    Entry { ..genuine, missed_hearing: none },
    Entry { ..genuine, is_spokesperson: false },
  ] {
    expect broken_rule(before, "bo", db => db.entries.put(bo, forged)) == "nobody's place is forged"
  }
}

test "a resident can't get a second share of minutes by registering with another position" {
  expect broken_rule(second_hearing(), "cy", db => register(edit db, "cy"))
    == "a resident is on a list only once"
}

test "two entries on a list can only share a name if each has an account" {
  (first_id, second_id) = (each(some("ann"), none), each(some("di"), none))
  var before = second_hearing()
  before.entries.put(ann, Entry { ..entry("ann", :oppose), resident_id: first_id })
  broken = broken_rule(before, "clerk", db => {
    db.last_ticket = 4
    db.entries.put(4, Entry {
      ..entry("ANN", :support),
      resident_id: second_id,
      is_spokesperson: false,
    })

    db.addresses.put(4, Private<Address>(second_id else "", "4 Elm Street"))
  })

  both_have_accounts = first_id is not none and second_id is not none
  rule = "a card from the desk shares its name with nobody on its list"
  expect broken == if both_have_accounts { "" } else { rule }
}

test "on a concluded matter nobody registers, gives or changes position, but a gift can come back" {
  var before = second_hearing()
  _ = before.matters.update(1, matter => { matter.stage = :concluded })
  rule = "a concluded matter takes no registration, gift or change of position"
  expect broken_rule(before, "ann", db => turn_neutral(edit db, ann)) == rule
  expect broken_rule(before, "di", db => register(edit db, "di")) == rule
  expect broken_rule(before, "ann", db => give(edit db, ann, bo)) == rule

  give(edit before, ann, bo)
  expect broken_rule(before, "ann", db => give(edit db, ann, none)) == ""
}

test "a newcomer can't take the ticket of a spokesperson who left" {
  var before = second_hearing()
  give(edit before, bo, ann)
  withdraw(edit before, ann)
  ticket = each(0, ann, 4)
  expect broken_rule(before, "di", db => register(edit db, "di", ticket: ticket))
    == if ticket == 4 { "" } else { "tickets count up" }
}

test "the ticket counter can't be wound back, or left behind" {
  expect broken_rule(second_hearing(), "clerk", db => { db.last_ticket = 2 }) == "tickets count up"
  expect broken_rule(second_hearing(), "di", db => register(edit db, "di", ticket: 5))
    == "every ticket has been issued"
}

test "an address can't outlive its entry, go missing, or be saved for another reader" {
  before = second_hearing()
  rule = "an address is kept for its entry's resident, and only while they're listed"
  expect broken_rule(before, "ann", db => db.entries.remove(ann)) == rule
  expect broken_rule(before, "ann", db => db.addresses.remove(ann)) == rule
  for_bo = Private<Address>("bo", "1 Elm Street")
  expect broken_rule(before, "clerk", db => db.addresses.put(ann, for_bo)) == rule
}
