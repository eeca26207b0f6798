// Every speech, missed call, recess, strike and removal, and how the time has been shared among
// the positions.
import browser
import fields
import icons { Icon }
import locale
import extra/data_table
import ../../share/positions { Position }
import ../../src/account
import ../../src/matters
import ../../src/record { Event, Held, Row, Spoken }
import ./labels { PositionLabel, minutes_and_seconds, time_as_of }
import ./layout { Shell }
import ./matter_page { MatterPage }
import ./record_sheet

view RecordScreen(id: Int) at "/matters/{id}/record" in Shell {
  live viewer = await Server.account.viewer()
  live notice = await Server.matters.one(id)
  live history = await Server.record.show(id)

  fn download() {
    Files.download(File([record_sheet.text(@history.rows)], "matter-{id}-record.csv"))
  }

  <MatterPage notice={@notice} is_clerk={@viewer?.is_clerk == true}>
    if @history.rows.is_empty() {
      <p class="empty">"Speeches will be listed here as they end."</p>
    } else {
      <div class="card stack">
        <div class="row">
          <h2>"Minutes heard"</h2>
          <button class="end" on.click={download()}>
            <Icon name={icons.download}/>"Download the record"
          </button>
        </div>
        <div class="shares">
          for position in Position.all { <Share position={position} rows={@history.rows}/> }
        </div>
      </div>
    }
    for hearing in @history.hearings.reversed() {
      <HearingRecord
        hearing={hearing}
        rows={@history.rows.filter(it => it.hearing == hearing.number and not is_departure(it))}
      />
    }
    <Departures rows={@history.rows.filter(is_departure)}/>
  </MatterPage>
}

fn is_departure(row: Row) -> Bool { row.event is :struck_out(_) | :removed }

view Share(position: Position, rows: List<Row>) {
  live own = rows.filter(row => row.position == position).filter_map(speech_in)
  live residents = @own.sum(speech => 1 + speech.donors.size)

  <div class="side-{position.name}">
    <PositionLabel position={position}/>
    <strong>{minutes_and_seconds(1s * seconds(@own))}</strong>
    <progress
      aria-label="Share of time: {position.label}"
      max={max(1, seconds(rows.filter_map(speech_in)))}
      value={seconds(@own)}
    ></progress>
    <small class="muted">
      "{@own.size.with_noun("speech", "speeches")}, for {@residents.with_noun("resident", "residents")}"
    </small>
  </div>
}

fn speech_in(row: Row) -> Spoken? {
  if row.event is :spoke(speech) { copy speech } else { none }
}

fn seconds(speeches: [Spoken]) -> Int { speeches.sum(speech => speech.length.seconds()) }

view HearingRecord(hearing: Held, rows: List<Row>) {
  <div class="stack hearing">
    <hgroup>
      <h2>"Hearing {hearing.number}"</h2>
      <p>
        "{hearing.plan.place}, {locale.date_time(hearing.plan.starts)}"
        if hearing.closed is some(closed) {
          " to {time_as_of(closed, hearing.plan.starts)}"
        } else {
          ", still in session"
        }
      </p>
    </hgroup>
    if rows.is_empty() {
      <p class="empty">"No speeches have been recorded."</p>
    } else {
      <HearingTable rows={rows} label="Speeches at hearing {hearing.number}"/>
    }
  </div>
}

data Line {
  number: Int,
  name: Text,
  is_missed_call: Bool,
  donors: Text,
  position: Position?,
  started: Text,
  allowed: Text,
  spoken: Text,
  stopped: Text,
}

Line is fields.Fields

fn line_of(number: Int, row: Row) -> Line {
  speech = speech_in(row)
  Line {
    number,
    name: row.name else "Recess",
    is_missed_call: row.event is :not_here,
    donors: speech.map(it => locale.list(it.donors)) else "",
    position: row.position,
    started: locale.moment_time(row.at),
    allowed: speech.map(it => minutes_and_seconds(1m * it.minutes)) else "",
    spoken: speech.map(it => minutes_and_seconds(it.length)) else "",
    stopped: time_stopped(row.event),
  }
}

fn time_stopped(event: Event) -> Text {
  match event {
    :spoke(speech) =>
      speech.paused.map(length => "Paused for {minutes_and_seconds(length)}") else ""
    :recess(length) => {
      (minutes, rest) = (length.seconds() / 60, length.seconds() % 60)
      "Lasted {minutes.with_noun("minute", "minutes")} {rest.with_noun("second", "seconds")}"
    }
    else => ""
  }
}

// Lists a hearing's speeches, recesses and missed calls.
view HearingTable(rows: List<Row>, label: Str) {
  live lines = List.filled_by(rows.size, i => line_of(i, rows[i]))

  // The widths line up one hearing's columns with the next one's.
  live columns = [
    data_table.column("name", "Speaker", sortable: false),
    data_table.column("position", "Position", sortable: false, width: 140),
    data_table.column("started", "Started", sortable: false, width: 120),
    data_table.column("allowed", "Allowed", sortable: false, width: 110, numeric: true),
    data_table.column("spoken", "Spoken", sortable: false, width: 110, numeric: true),
  ]

  live table = data_table.table(@lines, line => "{line.number}", @columns)

  <data_table.Table table={@table} label={label}>
    view cell(line, field) {
      match field {
        "name" => {
          <div class="speaker">
            <strong>{line.name}</strong>
            if line.is_missed_call { <span class="badge warning">"Not here"</span> }
            if not line.donors.is_empty() { <small>"With minutes from {line.donors}"</small> }
            if not line.stopped.is_empty() { <small>{line.stopped}</small> }
          </div>
        }
        "position" => if line.position is some(position) { <PositionLabel position={position}/> }
        else => <span class="figure">{@table.cell_text(line, field)}</span>
      }
    }
  </data_table.Table>
  if rows.size > 25 { <data_table.Footer table={@table}/> }
}

// Strikes and removals have a list of their own, since they can come before or between hearings.
view Departures(rows: List<Row>) {
  if rows.is_empty() { return }

  <h2>"Struck out or removed"</h2>
  <ul class="list departures">
    for i, row in rows key i {
      (some(name), some(position)) = (row.name, row.position) else continue
      <li>
        <div class="speaker">
          <strong>{name}</strong>
          <PositionLabel position={position}/>
          if row.event is :struck_out(strike) {
            // Without <bdi>, two names that are written right to left would change places.
            <small>
              "A duplicate of " <bdi>{strike.repeated}</bdi> "."
              if strike.spokesperson is some(holder) {
                " " <bdi>{holder}</bdi> " lost its minutes."
              }
            </small>
          } else {
            <small>"Removed by a clerk."</small>
          }
        </div>
        <span class="figure">{locale.date_time(row.at)}</span>
      </li>
    }
  </ul>
}
