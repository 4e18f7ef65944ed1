// The list to go through with the client, which has a card for each backward link.
import icons { Icon }
import widgets/toasts
import ../rules/marks { Mark }
import ../rules/outline { Section, sections_of }
import ../rules/project { Answer, Cell }
import ../rules/brief { risk }
import ../state/cursor
import ../state/workspace

pub view Assumptions() {
  live total = workspace.plan.assumptions.size
  live agreed = workspace.plan.assumptions.count(mark => mark.link.answer == :agreed)

  if @total == 0 {
    <p class="empty">"No tasks depend on one another in a circle, so there's nothing to assume."</p>
  } else {
    <div class="tally">
      <p>"Confirm these with the client, and no task has to wait for a later one."</p>
      <progress max={@total} value={@agreed} aria-labelledby="agreed-count"></progress>
      <b id="agreed-count">"{@agreed} of {@total} agreed"</b>
    </div>
  }
  for it in sections_of(workspace.plan) key it.own.number { <LoopSection section={it}/> }
  <RuledOut/>
}

view LoopSection(section: Section) {
  own = section.own

  <section data-hue={own.hue()}>
    <h3>
      <span class="loop-tag">"Loop {own.letter()}"</span>
      " {own.group.end - own.group.start} tasks, in stage {own.group.stage}"
    </h3>
    <ul>
      for mark in section.assumptions { <Card mark={mark}/> }
    </ul>
  </section>
}

view Card(mark: Mark) {
  live task_name = workspace.names.of(mark.cell.task)
  live source_name = workspace.names.of(mark.cell.source)

  <li
    class="assumption {mark.link.answer.name}"
    class.current={cursor.cell == mark.cell}
    on.pointerenter={cursor.preview(mark.cell)}
    on.pointerleave={cursor.leave(mark.cell)}
    on.focusin={cursor.preview(mark.cell)}
    on.focusout={cursor.leave(mark.cell)}
  >
    <div class="title">
      <h4><b>{@task_name}</b>" starts without "<b>{@source_name}</b></h4>
      <span class="strength">
        <i class="dot backward {mark.link.strength.name}" data-answer={mark.link.answer.name}></i>
        {mark.link.strength.label}
      </span>
    </div>
    <textarea
      rows="1"
      aria-label="What {@task_name} assumes about {@source_name}"
      placeholder={
        if mark.link.answer == :agreed {
          "Untick Agreed to write it down."
        } else {
          "Write down what to assume…"
        }
      }
      readonly={mark.link.answer == :agreed}
      value={mark.link.wording}
      on.input={workspace.set_wording(mark.cell, value)}
    ></textarea>
    <p class="risk">{risk(workspace.names, workspace.plan, workspace.schedule, mark)}</p>
    <Answers cell={mark.cell} answer={mark.link.answer}/>
  </li>
}

view Answers(cell: Cell, answer: Answer) {
  if answer == :refused {
    <p class="alert warning">
      "This was ruled out, but no better order was found. Do these tasks together, or allow one "
      "link of their circle again."
    </p>
    <AllowAgain cell={cell}/>
  } else {
    <div class="answers">
      <label>
        <input
          type="checkbox"
          aria-label="Agreed: {describe(cell)}"
          checked={answer == :agreed}
          on.change={workspace.set_answer(cell, if checked { :agreed } else { :open })}
        />
        "Agreed"
      </label>
      <button
        class="ghost small"
        aria-label="Can't assume: {describe(cell)}"
        on.click={rule_out(cell)}
      >
        <Icon name={icons.ban}/>"Can't assume"
      </button>
    </div>
  }
}

// The links that were ruled out, and that the plan now waits for.
view RuledOut() {
  live kept =
    workspace.plan.marks.filter(mark => mark.link.answer == :refused and not mark.is_backward())

  if @kept.is_empty() { return }
  <section>
    <h3>"Ruled out"</h3>
    <ul>
      for mark in @kept {
        <li class="ruled-out">
          <span>
            <b>{workspace.names.of(mark.cell.task)}</b>
            " waits for "
            <b>{workspace.names.of(mark.cell.source)}</b>
          </span>
          <AllowAgain cell={mark.cell}/>
        </li>
      }
    </ul>
  </section>
}

view AllowAgain(cell: Cell) {
  <button
    class="small"
    aria-label="Allow again: {describe(cell)}"
    on.click={workspace.set_answer(cell, :open)}
  >
    "Allow again"
  </button>
}

fn rule_out(cell: Cell) {
  before = workspace.plan.assumptions.map(mark => mark.cell)
  workspace.set_answer(cell, :refused)
  added = workspace.plan.assumptions.filter(mark => mark.cell == cell or not before.has(mark.cell))
  if added.any(mark => mark.link.answer == :refused) {
    toasts.show("No order was found that keeps every link you've ruled out.", kind: :warning)
  } else if not added.is_empty() {
    toasts.show("To assume instead: {added.map(mark => describe(mark.cell)).join("; ")}.")
  }
}

fn describe(cell: Cell) -> Text {
  "{workspace.names.of(cell.task)} without {workspace.names.of(cell.source)}"
}
