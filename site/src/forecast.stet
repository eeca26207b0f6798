// How much of the list the hearing is expected to get through, in figures and as a bar.
import locale
import ./room { Room }
import ./timetable { Outlook }
import ./turns { Turn }

pub view Forecast(room: Room) {
  order = room.order
  deadline = room.deadline else return

  if order.is_empty() { return }

  <div class="card stack forecast">
    <dl class="figures">
      <div><dt>"Waiting"</dt><dd>{order.size}</dd></div>
      for outlook in Outlook.all {
        <div>
          <dt>{outlook.label}</dt><dd>{order.count(turn => turn.slot?.outlook == outlook)}</dd>
        </div>
      }
    </dl>
    <Timeline order={order} deadline={deadline}/>
  </div>
}

// Each speech is a block as wide as it's long, and a line marks where time is up.
view Timeline(order: List<Turn>, deadline: Moment) {
  first = order.first()?.slot?.starts else return
  last = max(deadline, order.last()?.slot?.ends else deadline)
  cut_off = percent(max(0s, deadline - first), last - first)

  <figure class="timeline">
    <svg role="img" aria-label="The speeches to come, against the time that's left">
      for turn in order key turn.speaker.ticket {
        slot = turn.slot else continue
        <rect
          class="side-{turn.speaker.position.name}"
          class.unreached={slot.outlook is :unlikely}
          x="{percent(slot.starts - first, last - first)}%"
          width="{percent(slot.ends - slot.starts, last - first)}%"
          y="6"
          height="28"
          rx="3"
        >
          <title>"{turn.speaker.name}, about {turn.time()}"</title>
        </rect>
      }
      <line x1="{cut_off}%" x2="{cut_off}%" y1="0" y2="44"/>
    </svg>
    // The label slides by its own width as the line crosses the bar, so that it's never cut off.
    <figcaption style.margin-left="{cut_off}%" style.translate="{-cut_off}%">
      "Time is up at {locale.moment_time(deadline)}"
    </figcaption>
  </figure>
}

fn percent(part: Duration, whole: Duration) -> F64 {
  (10_000.0 * part.float_seconds() / whole.float_seconds()).round() / 100.0
}
