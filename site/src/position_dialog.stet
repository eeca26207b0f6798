// Where a resident picks another position and confirms it, or a clerk does for a card from the
// desk.
import widgets/dialog
import ../../src/registration { Registration }
import ./labels { PositionLabel }
import ./register_form { PositionChoice }

pub view PositionDialog(title: Str, person: Registration, on.close) {
  <dialog.Dialog aria-label={title} class="change-position" on.close={on.close()}>
    <form
      data-never-store=""
      on.submit={
        await Server.registration.change_position(person.ticket, form)
        await on.close()
      }
    >
      <hgroup>
        <h2>{title}</h2>
        <p>"It's now " <PositionLabel position={person.position}/></p>
      </hgroup>
      <PositionChoice/>
      <p class="muted">
        "Time already spent waiting still counts, though the turn may come sooner or later."
      </p>
      <footer>
        <button type="button" on.click={on.close()}>"Cancel"</button>
        <button class="primary">"Confirm"</button>
      </footer>
    </form>
  </dialog.Dialog>
}
