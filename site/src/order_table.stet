// The running order as a table, in which someone can search for their own name.
import fields
import extra/data_table
import ./labels { OutlookLabel, PositionLabel, SpeakerName }
import ./turns { Turn }

// `names` has the donors too, so that a search finds whoever is speaking for them.
data Line { ticket: Int, number: Int, names: Text, minutes: Int }

Line is fields.Fields

pub view OrderTable(order: List<Turn>, own_ticket: Int? = none) {
  live lines = order.map(turn => Line {
    ticket: turn.speaker.ticket,
    number: turn.number,
    names: "{turn.speaker.name} {turn.speaker.donors.join(" ")}",
    minutes: turn.speaker.minutes,
  })

  live columns = [
    data_table.column("names", "Speaker", sortable: false),
    data_table.column("position", "Position", has_data: false),
    data_table.column("minutes", "Minutes", sortable: false, numeric: true, searchable: false),
    data_table.column("time", "Starts about", has_data: false),
    data_table.column("outlook", "Outlook", has_data: false),
  ]

  live table = data_table.table(@lines, line => "{line.ticket}", @columns)

  <data_table.Search table={@table} label="Find a name"/>
  <data_table.Table table={@table} label="Running order" cards={false} class="order">
    view cell(line, field) {
      if order.get(line.number - 1) is some(turn) {
        <Cell turn={turn} field={field} is_own={own_ticket == line.ticket}/>
      }
    }
  </data_table.Table>
  if order.size > 25 or @table.page_count > 1 { <data_table.Footer table={@table}/> }
}

view Cell(turn: Turn, field: Str, is_own: Bool) {
  match field {
    "names" => <div class="numbered">
      <span class="place">{turn.number}</span>
      <SpeakerName speaker={turn.speaker}/> if is_own {
        <span class="badge success you">"You"</span>
      }
    </div>
    "position" => <PositionLabel position={turn.speaker.position}/>
    "minutes" => <span class="minutes">{turn.speaker.minutes}</span>
    "time" => <time>{turn.time()}</time>
    else => if turn.slot is some(slot) { <OutlookLabel outlook={slot.outlook}/> } else { "–" }
  }
}
