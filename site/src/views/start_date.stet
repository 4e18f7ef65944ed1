// The field for the project's start date.
import ../rules/calendar { ProjectDate, parse_date }
import ../state/fleeting { fleeting }
import ../state/saved
import ../state/workspace
import ./date_input { DateInput, RangeMessage, field_text, is_out_of_range, is_refused_at_once }

// While it's being typed, an entry has what's in the field, and the date from before that. Once the
// field is left, all that's kept is that it was refused.
type Entry = typing(text: Text, before: ProjectDate?) | refused

// A date counts at once, so that one that's picked from the calendar shows. But it's typed a part
// at a time, so if it ends up out of range, the one from before comes back.
pub view StartDateField() {
  // Typing here is itself an edit, so an entry has to outlast those.
  live entry = fleeting<Entry, Int>(saved.replacements)
  live (shown, is_refused) = match @entry.value {
    some(:typing(text, _)) => (text, is_refused_at_once(text))
    else => (field_text(workspace.project.start_date), @entry.value == :refused)
  }

  fn enter(text: Str) {
    before = if @entry.value is some(:typing(_, date)) {
      date
    } else {
      workspace.project.start_date
    }

    @entry.set(:typing(text, before))
    workspace.set_start_date(if is_out_of_range(text) { before } else { parse_date(text) })
  }

  fn leave() {
    if @entry.value is some(:typing(text, _)) {
      @entry.set(if is_out_of_range(text) { :refused } else { none })
    }
  }

  <div class="start">
    <label>
      "Start date"
      <DateInput class="date" value={@shown} on.input={enter(value)} on.blur={leave()}/>
    </label>
    if workspace.project.start_date is none {
      <small>"Optional"</small>
    } else {
      <button
        class="ghost small"
        aria-label="Clear the start date"
        on.click={
          enter("")
          leave()
        }
      >
        "Clear"
      </button>
    }
    if @is_refused { <RangeMessage subject="start date"/> }
  </div>
}
