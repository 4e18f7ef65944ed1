// The Schedule tab: the finish, and a bar for each task.
import ../rules/outline { checked_at, loop_at, named_at }
import ../rules/project { Cell }
import ../rules/scale { Scale, scale_for }
import ../rules/schedule { Bar, Schedule }
import ../rules/schedule_words { day_text, remark, span_text }
import ../state/cursor
import ../state/workspace
import ./booking { BookingButton }
import ./start_date { StartDateField }

pub view Timeline() {
  <StartDateField/>
  if workspace.schedule is some(schedule) {
    <h3 class="finish">"It finishes on {day_text(schedule, schedule.finish)}."</h3>
    <Chart schedule={schedule}/>
  } else {
    <p class="empty">
      "Enter a task's working days on the Tasks tab, and the schedule will appear here."
    </p>
  }
}

view Chart(schedule: Schedule) {
  scale = scale_for(schedule.finish)

  <ul class="key" aria-hidden="true">
    <li><i class="bar critical"></i>"Critical"</li>
    <li><i class="bar"></i><i class="spare"></i>"Has spare days"</li>
    <li><i class="check"></i>"Check an assumption"</li>
  </ul>
  <div class="chart" style.--columns={scale.labels.size}>
    <div class="scale" aria-hidden="true">
      for day in scale.labels { <span>{day_text(schedule, day)}</span> }
    </div>
    <ol aria-label="Tasks by first day">
      for bar in schedule.by_first_day() { <Row schedule={schedule} scale={scale} bar={bar}/> }
    </ol>
  </div>
}

view Row(schedule: Schedule, scale: Scale, bar: Bar) {
  task = named_at(workspace.names, workspace.plan, bar.place) else return
  checked = checked_at(workspace.names, workspace.plan, bar.place)
  own_cell = Cell { task: task.id, source: task.id }

  <li
    class="timed"
    class.critical={bar.is_critical()}
    on.pointerenter={cursor.preview(own_cell)}
    on.pointerleave={cursor.leave(own_cell)}
  >
    <div class="heading">
      if workspace.project.start_date is not none {
        <BookingButton key={task.id} task={task} status={bar.booking_status}/>
      }
      <p class="name">
        <span>{task.name}</span>
        if loop_at(workspace.plan, bar.place) is some(own) {
          " " <span class="loop-tag" data-hue={own.hue()}>"Loop {own.letter()}"</span>
        }
      </p>
    </div>
    <p class="when">"{span_text(schedule, bar)}, " <span class="remark">{remark(bar)}</span></p>
    <div
      class="track"
      aria-hidden="true"
      style.--from="{scale.percent(bar.first - 1)}%"
      style.--to="{scale.percent(bar.last)}%"
      style.--spare="{scale.percent(bar.spare)}%"
    >
      if not bar.is_critical() { <i class="spare"></i> }
      <i class="bar" class.critical={bar.is_critical()}></i>
      if not checked.is_empty() { <i class="check"></i> }
    </div>
    if not checked.is_empty() {
      <p class="checks">
        "After {day_text(schedule, bar.last)}, check what {checked.join(", ")} assumed."
      </p>
    }
  </li>
}
