// Fields that several forms share.
import time
import widgets/dialog

import ../rules/terms { Days, max_days }
import ../rules/towns { Town }

pub const deadline_hint = "Choose a day to be home that makes the trip 1 to {max_days} days long."

// A form saves all its fields, so one that's out of date would undo the other tab's change.
pub const changed_hint = "This was changed in another tab. Cancel, and open it again."

// Counts both the first day and the last.
pub fn days_through(first: time.Date, last: time.Date?) -> Days? {
  Days.of((try last).day_number() - first.day_number() + 1)
}

pub view TownField(label: Str, edit town: Town) {
  <label>
    {label}
    <select value={edit @town}>
      for choice in Town.all { <option value={choice.name}>{choice.label}</option> }
    </select>
  </label>
}

// A plain Dialog closes at a press outside it, which would throw away what's been typed.
pub view FormDialog(title: Str, children: view(), on.submit, on.close) {
  <dialog.AlertDialog role="dialog" aria-label={title} on.close={on.close()}>
    <form on.submit={on.submit()}>
      <h2>{title}</h2>
      children()
    </form>
  </dialog.AlertDialog>
}

pub view FormEnd(problem: Str, submit: Str, on.cancel) {
  if not problem.is_empty() { <p role="alert" class="alert danger">{problem}</p> }
  <footer>
    <button type="button" on.click={on.cancel()}>"Cancel"</button>
    <button class="primary">{submit}</button>
  </footer>
}
