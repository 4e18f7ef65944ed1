// The button on a task's line that books it for a date, and the dialog that it opens.
import icons { Icon }
import widgets/dialog
import ../rules/calendar { ProjectDate, parse_date }
import ../rules/names { Named }
import ../rules/project { Task }
import ../rules/schedule { BookingStatus }
import ../state/workspace
import ./date_input { DateInput, RangeMessage, field_text, is_out_of_range, is_refused_at_once }

pub view BookingButton(task: Named, status: BookingStatus) {
  var is_open = false
  is_booked = status != :unbooked

  <button
    class="ghost icon small book"
    class.met={status == :met}
    class.missed={status is :missed(_)}
    aria-label={if is_booked { "Change the booking of {task.name}" } else { "Book {task.name}" }}
    data-tip={if is_booked { "Change or clear the booking" } else { "Book for a date" }}
    on.click={@is_open = true}
  >
    match status {
      :unbooked => <Icon name={icons.calendar_plus}/>
      :met => <Icon name={icons.calendar_check}/>
      :missed(_) => <Icon name={icons.calendar_x}/>
    }
  </button>
  if @is_open { <BookingDialog task={task} on.close={@is_open = false}/> }
}

// A date is typed a part at a time, so nothing is stored until it's saved. Otherwise a date that's
// refused would leave a half-typed one behind, and the task's line would move while it's typed.
view BookingDialog(task: Named, on.close) {
  live booking = workspace.project.task(task.id)?.booking
  var text = field_text(@booking)
  var is_refused = false

  fn store(date: ProjectDate?) {
    workspace.set_booking(task.id, date)
    on.close()
  }

  <dialog.Dialog class="booking" aria-label="Booking" on.close={on.close()}>
    <form on.submit={if not is_out_of_range(@text) { store(parse_date(@text)) }}>
      <h2>"Book {task.name}"</h2>
      <label>
        "Booked date"
        <DateInput
          autofocus
          value={@text}
          on.input={
            @text = value
            @is_refused = is_refused_at_once(value)
          }
          on.invalid={
            // The browser's own message is left for a date that's incomplete or impossible.
            @is_refused = is_out_of_range(@text)
            if @is_refused { event.prevent_default() }
          }
        />
      </label>
      if @is_refused { <RangeMessage subject="booked date"/> }
      <footer>
        if @booking is not none {
          <button type="button" class="clear" on.click={store(none)}>"Clear booking"</button>
        }
        <button type="button" on.click={on.close()}>"Cancel"</button>
        <button class="primary">"Save"</button>
      </footer>
    </form>
  </dialog.Dialog>
}
