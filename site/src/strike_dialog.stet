// Where a clerk says which registration a duplicate repeats, and confirms striking it out.
import text_search
import widgets/combobox
import widgets/dialog
import ../../src/duplicates
import ../../src/registration { Registration }

pub view StrikeDialog(duplicate: Registration, everyone: List<Registration>, on.close) {
  var search = ""
  live options = everyone
    .filter(other => other.ticket != duplicate.ticket)
    .map(option_for)
    .filter(option => text_search.contains(option.label, @search))

  <dialog.AlertDialog
    aria-label="Strike out {duplicate.name}?"
    class="strike"
    on.close={on.close()}
  >
    // allow(unchecked-edit): its one field starts empty, and replaces nothing.
    <form
      data-never-store=""
      on.submit={
        await Server.duplicates.strike_out(duplicate.ticket, form)
        await on.close()
      }
    >
      <hgroup><h2>"Strike out {duplicate.name}?"</h2><p>{option_for(duplicate).label}</p></hgroup>
      <label>
        "Which registration does it repeat?"
        <combobox.SearchableSelect
          name="original"
          options={@options}
          no_options="No other registration matches."
          on.search={@search = value}
          required
        />
      </label>
      <ul>
        <li>"It leaves the list, and its minutes go to nobody."</li>
        if duplicate.gift?.name is some(name) { <li>"{name} loses those minutes."</li> }
        if not duplicate.donors.is_empty() {
          <li>"Its donors will have to take their minutes back."</li>
        }
        if not duplicate.is_from_desk {
          <li>"That account can't register on this matter again."</li>
        }
        <li>"This goes on the public record, and can't be undone."</li>
      </ul>
      <footer>
        <button type="button" on.click={on.close()}>"Cancel"</button>
        <button class="danger">"Strike it out"</button>
      </footer>
    </form>
  </dialog.AlertDialog>
}

// Duplicates may be alike in everything but their tickets, and each label has to be different.
fn option_for(person: Registration) -> combobox.Option {
  combobox.Option {
    value: "{person.ticket}",
    label: "{person.name}, {person.address} ({person.position.label}, ticket {person.ticket})",
  }
}
