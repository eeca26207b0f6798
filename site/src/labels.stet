// Small pieces that several screens show in the same way.
import icons { Icon }
import locale
import ../../share/positions { Position }
import ../../share/stages { Recess }
import ../../src/board { Speaker }
import ../../src/matters { Notice }
import ./clock
import ./timetable { Outlook }
import ./turns

pub view PositionLabel(position: Position) {
  <span class="position side-{position.name}">{position.label}</span>
}

pub view OutlookLabel(outlook: Outlook) {
  <span
    class="outlook outlook-{outlook.name}"
    class.badge={outlook is not :likely}
    class.warning={outlook is :borderline}
    class.danger={outlook is :unlikely}
  >
    {outlook.label}
  </span>
}

pub view SpeakerName(speaker: Speaker) {
  <div class="speaker">
    <strong>{speaker.name}</strong>
    <SpeakerNotes speaker={speaker} donors={locale.list(speaker.donors)}/>
  </div>
}

// What follows a speaker's name. `donors` is how to refer to those who gave them minutes.
pub view SpeakerNotes(speaker: Speaker, donors: Str) {
  if speaker.is_carried_over { <span class="badge primary">"Carried over"</span> }
  if not speaker.donors.is_empty() { <small>"With minutes from {donors}"</small> }
}

// Says which hearing is open or next, and when and where that is.
pub view HearingFacts(notice: Notice) {
  (sitting, recesses) = (notice.sitting, notice.recesses)

  <p class="facts">
    match sitting.stage {
      :unscheduled => {
        <span class="badge">"Hearing {sitting.hearing}"</span>
        <span><Icon name={icons.calendar}/>"Date to be announced"</span>
      }
      :scheduled(plan) => {
        <span class="badge primary">"Hearing {sitting.hearing}"</span>
        <span><Icon name={icons.calendar}/>{locale.date_time(plan.starts)}</span>
        <span><Icon name={icons.hourglass}/>{plan.minutes.with_noun("minute", "minutes")}</span>
      }
      :in_session(_) => {
        rest = turns.remainder(sitting.stage, recesses, clock.now) else panic("it has a plan")
        if recesses.current is none {
          <span class="badge success">"Hearing {sitting.hearing} is in session"</span>
          <span><Icon name={icons.hourglass}/>"Until {time_as_of(rest.ends, clock.now)}"</span>
        } else {
          <span class="badge warning">"Hearing {sitting.hearing} is in recess"</span>
          <span>
            <Icon name={icons.hourglass}/>"Time is up at {time_as_of(rest.ends, clock.now)}"
          </span>
        }
      }
      :concluded => <span class="badge">"Concluded"</span>
    }
    if sitting.stage.plan() is some(plan) {
      <span><Icon name={icons.map_pin}/><span>{plan.place}</span></span>
    }
  </p>
}

pub view InRecess(recess: Recess) {
  <p class="recess">
    if clock.now < recess.expected_end {
      "In recess, back about {locale.moment_time(recess.expected_end)}"
    } else {
      "In recess, back shortly"
    }
  </p>
}

// Adds the date if it isn't that of `today`.
pub fn time_as_of(moment: Moment, today: Moment) -> Text {
  if locale.local_date(moment) == locale.local_date(today) {
    locale.moment_time(moment)
  } else {
    locale.date_time(moment)
  }
}

pub fn minutes_and_seconds(length: Duration) -> Text {
  "{length.seconds() / 60}:{(length.seconds() % 60).zero_pad(2)}"
}
