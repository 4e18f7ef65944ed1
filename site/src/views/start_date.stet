// The field for the project's start date.
import ../rules/calendar { ProjectDate, parse_date }
import ../state/workspace

// What's in the field, and the date that the project had before that was typed.
data Typing { text: Text, before: ProjectDate? }

// A date counts at once, so that one that's picked from the calendar shows. But it's typed a part
// at a time, so if it ends up out of range, the one from before comes back.
pub view StartDateField() {
  var typing: Typing? = none
  var is_refused = false

  // What was typed belongs to the project that has gone.
  task start_over {
    restart on workspace.replacements

    @typing = none
    @is_refused = false
  }

  fn enter(text: Str) {
    before = if @typing is some(it) { it.before } else { workspace.project.start_date }
    @typing = Typing { text, before }
    workspace.set_start_date(if is_valid(text) { parse_date(text) } else { before })

    // A year that's half typed begins with 0.
    @is_refused = not is_valid(text) and not text.starts_with("0")
  }

  fn leave() {
    if @typing.take() is some(it) { @is_refused = not is_valid(it.text) }
  }

  <div class="start">
    <label>
      "Start date"
      <input
        type="date"
        min="2000-01-01"
        max="2099-12-31"
        value={@typing?.text else workspace.project.start_date.map(date => "{date}") else ""}
        on.input={enter(value)}
        on.blur={leave()}
      />
    </label>
    if workspace.project.start_date is none {
      <small>"Optional"</small>
    } else {
      <button
        class="ghost small"
        aria-label="Clear the start date"
        on.click={
          enter("")
          leave()
        }
      >
        "Clear"
      </button>
    }
    if @is_refused {
      <p role="alert">"The start date must be from 2000 to 2099."</p>
    }
  </div>
}

fn is_valid(text: Str) -> Bool { text.is_empty() or parse_date(text) is not none }
