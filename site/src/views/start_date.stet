// The field for the project's start date.
import ../rules/calendar { ProjectDate, parse_date }
import ../state/saved
import ../state/workspace
import ./date_input { DateInput, RangeMessage, field_text, is_out_of_range, is_refused_at_once }

// What's in the field, and the date that the project had before that was typed.
data Typing { text: Text, before: ProjectDate? }

// A date counts at once, so that one that's picked from the calendar shows. But it's typed a part
// at a time, so if it ends up out of range, the one from before comes back.
pub view StartDateField() {
  var typing: Typing? = none
  var is_refused = false

  // What was typed belongs to the project that has gone.
  task start_over {
    restart on saved.replacements

    @typing = none
    @is_refused = false
  }

  fn enter(text: Str) {
    before = if @typing is some(it) { it.before } else { workspace.project.start_date }
    @typing = Typing { text, before }
    workspace.set_start_date(if is_out_of_range(text) { before } else { parse_date(text) })
    @is_refused = is_refused_at_once(text)
  }

  fn leave() {
    if @typing.take() is some(it) { @is_refused = is_out_of_range(it.text) }
  }

  <div class="start">
    <label>
      "Start date"
      <DateInput
        class="date"
        value={@typing?.text else field_text(workspace.project.start_date)}
        on.input={enter(value)}
        on.blur={leave()}
      />
    </label>
    if workspace.project.start_date is none {
      <small>"Optional"</small>
    } else {
      <button
        class="ghost small"
        aria-label="Clear the start date"
        on.click={
          enter("")
          leave()
        }
      >
        "Clear"
      </button>
    }
    if @is_refused { <RangeMessage subject="start date"/> }
  </div>
}
