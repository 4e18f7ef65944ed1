// The brief in a dialog. The look prints an open dialog in place of the page.
import icons { Icon }
import widgets/dialog
import widgets/toasts
import ../rules/brief { Item, brief }
import ../state/workspace

pub view ClientBrief(on.close) {
  live document = brief(workspace.project, workspace.plan)

  action copy_text() {
    skip if running

    if await Clipboard.write(@document.plain_text()) {
      toasts.show("The brief was copied.", kind: :success)
    } else {
      toasts.show("This browser wouldn't copy it.", kind: :error)
    }
  }

  <dialog.Dialog class="brief" aria-label="Brief for the client" on.close={on.close()}>
    <div class="buttons">
      <button on.click={copy_text()}><Icon name={icons.clipboard}/>"Copy as text"</button>
      <button on.click={Window.print()}><Icon name={icons.printer}/>"Print"</button>
      <button class="ghost icon" aria-label="Close" on.click={on.close()}>
        <Icon name={icons.x}/>
      </button>
    </div>
    <article>
      <h2>{@document.title}</h2>
      <p class="summary">{@document.summary}</p>
      if not @document.items.is_empty() {
        <h3>"Assumptions"</h3>
        <ol>
          for i, item in @document.items key i { <Entry item={item}/> }
        </ol>
      }
      <h3>"Work order"</h3>
      <p class="muted">{@document.note}</p>
      <dl>
        for stage in @document.stages {
          <dt>"Stage {stage.number}"</dt>
          <dd>
            for i, line in stage.lines key i { <p>{line}</p> }
          </dd>
        }
      </dl>
      if not @document.schedule.is_empty() {
        <h3>"Schedule"</h3>
        <ul class="schedule-lines">
          for i, line in @document.schedule key i { <li>{line}</li> }
        </ul>
      }
    </article>
  </dialog.Dialog>
}

view Entry(item: Item) {
  <li>
    <p class="heading"><b>{item.link}</b><span class="badge">{item.status}</span></p>
    <p class="wording">{item.wording}</p>
    <p class="muted">{item.risk}</p>
  </li>
}
