// The clerks' list of everyone who has registered, and the form for those who come to the desk.
import fields
import icons { Icon }
import extra/data_table { DataTable }
import widgets/dialog
import widgets/menus
import widgets/toasts
import ../../src/gifts
import ../../src/matters
import ../../src/registration { Registration }
import ./labels { PositionLabel }
import ./layout { Field, Shell }
import ./matter_page { MatterPage }
import ./position_dialog { PositionDialog }
import ./register_form { PositionChoice }
import ./strike_dialog { StrikeDialog }

view RegistrationsScreen(id: Int) at "/matters/{id}/registrations" in Shell {
  live everyone = await Server.registration.everyone(id)
  live notice = await Server.matters.one(id)

  <MatterPage notice={@notice} is_clerk>
    <div class="with-aside">
      if @notice.sitting.stage is not :concluded {
        <aside class="card stack"><DeskForm matter_id={id}/></aside>
      }
      if @everyone.is_empty() {
        <p class="empty">"Nobody has registered yet."</p>
      } else {
        <Roster everyone={@everyone}/>
      }
    </div>
  </MatterPage>
}

view DeskForm(matter_id: Int) {
  <hgroup><h2>"Register at the desk"</h2><p>"For someone who has no account."</p></hgroup>
  <form
    data-never-store=""
    on.submit={
      _ = await Server.registration.register_at_desk(matter_id, form)
      form.reset()
      toasts.show("They're on the list.", kind: :success)
    }
  >
    <Field label="Their name" name="name" autocomplete="off" required/>
    <PositionChoice/>
    <Field label="Their home address" name="address" autocomplete="off" required/>
    <button class="primary">"Add to the list"</button>
  </form>
}

// What the table sorts, searches and filters by.
data Line { ticket: Int, name: Text, address: Text, position: Text, status: Text }

Line is fields.Fields

view Roster(everyone: List<Registration>) {
  // These are the tickets that each dialog is open for.
  var changing: Int? = none
  var striking: Int? = none

  live lines = everyone.map(it => Line {
    ticket: it.ticket,
    name: it.name,
    address: it.address,
    position: it.position.label,
    status: status(it),
  })

  live columns = [
    data_table.column("name", "Resident", also_shows: ["address"]),
    data_table.column("position", "Position", filter: true),
    data_table.column("status", "Status", filter: true),
    data_table.actions_column("Actions"),
  ]

  live table = data_table.table(@lines, line => "{line.ticket}", @columns)

  <div class="roster">
    <DataTable table={@table} label="Registrations">
      view cell(line, field) {
        if everyone.first_where(it => it.ticket == line.ticket) is some(person) {
          <Cell
            person={person}
            field={field}
            on.change_position={@changing = person.ticket}
            on.strike={@striking = person.ticket}
          />
        }
      }
    </DataTable>
  </div>
  if everyone.first_where(it => it.ticket == @changing) is some(person) {
    <PositionDialog
      title="Change {person.name}'s position"
      person={person}
      on.close={@changing = none}
    />
  }
  if everyone.first_where(it => it.ticket == @striking) is some(person) {
    <StrikeDialog duplicate={person} everyone={everyone} on.close={@striking = none}/>
  }
}

fn status(person: Registration) -> Str {
  match (person.standing, person.gift is not none) {
    (:stranded, _) => "Spokesperson left"
    (:heard, _) => "Heard"
    (_, true) => "Gave minutes"
    (:waiting, false) => "Waiting"
    (:passed_over, false) => "Missed their call"
    (:speaking, false) => "Speaking"
  }
}

view Cell(person: Registration, field: Str, on.change_position, on.strike) {
  match field {
    "name" => {
      <div class="speaker">
        <strong>{person.name}</strong>
        if person.is_from_desk { <span class="badge">"No account"</span> }
        if person.is_spokesperson and person.gift is none {
          <span class="badge primary">"Spokesperson"</span>
        }
        <small>{person.address}</small>
      </div>
    }
    "position" => <PositionLabel position={person.position}/>
    "status" => {
      <span class="standing">
        {status(person)}
        if person.gift?.name is some(name) { <span class="muted">" ({name})"</span> }
      </span>
    }
    else => if person.standing is :waiting | :passed_over | :stranded {
      <Actions person={person} on.change_position={on.change_position()} on.strike={on.strike()}/>
    }
  }
}

view Actions(person: Registration, on.change_position, on.strike) {
  action remove() {
    skip if running

    var detail = "They'll lose their place, and any donors will have to take their minutes back."
    if not person.is_own {
      detail += " The removal goes on the public record, with their name, position and the time."
    }

    if await dialog.confirm(
      "Remove {person.name}?",
      detail: detail,
      accept: "Remove them",
      is_destructive: true,
    ) {
      await Server.registration.withdraw(person.ticket)
    }
  }

  <menus.Menu class="ghost icon small" aria-label="Actions for {person.name}">
    view label() { <Icon name={icons.ellipsis}/> }
    if person.gift is none {
      if person.standing is :passed_over {
        <menus.MenuItem on.click={Server.registration.check_in(person.ticket)}>
          "They're back"
        </menus.MenuItem>
      }
      if person.is_from_desk {
        <menus.MenuItem on.click={on.change_position()}>"Change position"</menus.MenuItem>
      }
      if person.is_spokesperson or person.may_offer {
        <menus.MenuItem
          on.click={Server.gifts.set_spokesperson(person.ticket, not person.is_spokesperson)}
        >
          if person.is_spokesperson { "Stop new gifts" } else { "Make a spokesperson" }
        </menus.MenuItem>
      }
      <menus.MenuItem on.click={remove()}>"Remove from the list"</menus.MenuItem>
    }
    <menus.MenuItem on.click={on.strike()}>"Strike out as a duplicate"</menus.MenuItem>
  </menus.Menu>
}
