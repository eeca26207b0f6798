// The clerk's controls for scheduling, opening, extending and closing a hearing, and for its
// recesses.
import calls
import widgets/dialog
import ../../share/stages { Plan, Recesses }
import ../../src/hearings { RecessId, Sitting }
import ./clock
import ./labels { minutes_and_seconds }
import ./layout { Field }

pub view HearingControls(sitting: Sitting, recesses: Recesses, unheard: Int, is_podium_busy: Bool) {
  match sitting.stage {
    :unscheduled => {
      <h2>"Schedule hearing {sitting.hearing}"</h2>
      <ScheduleForm sitting={sitting}/>
      <ConcludeButton sitting={sitting} unheard={unheard}/>
    }
    :scheduled(plan) => {
      <h2>"Open hearing {sitting.hearing}"</h2>
      <OpenForm sitting={sitting} plan={plan}/>
      <details>
        <summary>"Change the date or place"</summary><ScheduleForm sitting={sitting}/>
      </details>
      <ConcludeButton sitting={sitting} unheard={unheard}/>
    }
    :in_session(plan) => {
      <h2>"Hearing {sitting.hearing}"</h2>
      <SessionControls
        sitting={sitting}
        plan={plan}
        recesses={recesses}
        unheard={unheard}
        is_podium_busy={is_podium_busy}
      />
    }
    :concluded => {
      <h2>"Reopen this matter"</h2>
      <p class="muted">"Scheduling another hearing reopens the list as it was."</p>
      <ScheduleForm sitting={sitting}/>
    }
  }
}

view ScheduleForm(sitting: Sitting) {
  live decision = calls.deciding_on(sitting)
  live plan = sitting.stage.plan()

  <form on.submit={await Server.hearings.schedule(@decision.seen, form)}>
    <Field label="Starts" name="starts" type="datetime-local" value={@plan?.starts} required/>
    <Field label="Place" name="place" value={@plan?.place} required/>
    <Field
      label="Planned minutes"
      name="minutes"
      type="number"
      value={@plan?.minutes else 90}
      required
    />
    <button class.primary={@plan is none}>"Schedule"</button>
  </form>
}

view OpenForm(sitting: Sitting, plan: Plan) {
  live decision = calls.deciding_on(sitting)

  <form on.submit={await Server.hearings.open(@decision.seen, form)}>
    <Field
      label="Length in minutes"
      hint="The clock starts as soon as you open it."
      name="minutes"
      type="number"
      value={plan.minutes}
      required
    />
    <button class="primary">"Open the hearing"</button>
  </form>
}

view SessionControls(
  sitting: Sitting,
  plan: Plan,
  recesses: Recesses,
  unheard: Int,
  is_podium_busy: Bool,
) {
  live decision = calls.deciding_on(sitting)
  live left = recesses.time_left(plan, clock.now).clamp(0s, 1m * plan.minutes)

  <dl class="figures">
    <div><dt>"Time left"</dt><dd>{minutes_and_seconds(@left.round_up(1s))}</dd></div>
  </dl>
  <div class="row">
    <button on.click={await Server.hearings.extend(@decision.seen, 5)}>"Add 5 minutes"</button>
    <button on.click={await Server.hearings.extend(@decision.seen, 15)}>"Add 15 minutes"</button>
  </div>
  if @left > 0s { <RecessControls sitting={sitting} recesses={recesses}/> }
  <button
    disabled={is_podium_busy}
    on.click={
      detail = "{unheard.with_noun("person", "people")} will be carried over. This can't be undone."
      if await dialog.confirm(
        "Close hearing {sitting.hearing}?",
        detail: detail,
        accept: "Close it",
      ) {
        await Server.hearings.close(@decision.seen)
      }
    }
  >
    "Close the hearing"
  </button>
  if is_podium_busy {
    <small class="muted">"You can close it once this speech is recorded."</small>
  }
}

// The length starts out blank, so a stray press after "Resume the hearing" can't call a recess.
view RecessControls(sitting: Sitting, recesses: Recesses) {
  which = RecessId {
    matter_id: sitting.matter_id,
    hearing: sitting.hearing,
    number: recesses.finished + 1,
  }

  if recesses.current is some(recess) {
    <button class="primary" on.click={await Server.hearings.resume(which)}>
      "Resume the hearing"
    </button>
    <form
      on.submit={
        await Server.hearings.set_recess_length(which, recess.expected_end, form)
        form.reset()
      }
    >
      <Field label="Minutes from now" name="minutes" type="number" required/>
      <button>"Give a new length"</button>
    </form>
  } else {
    <form on.submit={await Server.hearings.call_recess(which, form)}>
      <Field
        label="Recess in minutes"
        hint="The clock stops until you resume."
        name="minutes"
        type="number"
        required
      />
      <button>"Call a recess"</button>
    </form>
  }
}

view ConcludeButton(sitting: Sitting, unheard: Int) {
  live decision = calls.deciding_on(sitting)

  <button
    on.click={
      told = unheard  // The list may change while they decide.
      detail = "Registration will close, with {told.with_noun("person", "people")} unheard."
      if await dialog.confirm(
        "Hold no more hearings?",
        detail: detail,
        accept: "Conclude it",
        is_destructive: unheard > 0,
      ) {
        await Server.hearings.conclude(@decision.seen, told)
      }
    }
  >
    "Conclude the matter"
  </button>
}
