// The bar along the top of the page.
import icons { Icon }
import ../state/commands
import ../state/saved
import ../state/workspace
import ./client_brief { ClientBrief }
import ./project_menu { ProjectMenu }

pub view Header() {
  var is_brief_open = false

  <header>
    <Logo/>
    <h1>"Rework Loop Matrix"</h1>
    <input
      class="quiet"
      aria-label="Project title"
      placeholder="Untitled project"
      value={workspace.project.title}
      on.input={workspace.change(it => it.title = copy value, field: :title)}
    />
    <div class="actions">
      <ProjectMenu/>
      <button
        class="ghost icon"
        aria-label="Undo"
        data-tip="Undo"
        disabled={not saved.can_undo}
        on.click={saved.step(:back)}
      >
        <Icon name={icons.undo_2}/>
      </button>
      <button
        class="ghost icon"
        aria-label="Redo"
        data-tip="Redo"
        disabled={not saved.can_redo}
        on.click={saved.step(:forward)}
      >
        <Icon name={icons.redo_2}/>
      </button>
      <button
        class="ghost icon"
        aria-label="How it works"
        data-tip="How it works"
        on.click={commands.show_help(true)}
      >
        <Icon name={icons.circle_question_mark}/>
      </button>
      <button
        class="primary"
        aria-label="Brief for the client"
        disabled={workspace.project.size() == 0}
        on.click={@is_brief_open = true}
      >
        <Icon name={icons.file_text}/><span class="wide-only">"Brief for the client"</span>
      </button>
    </div>
  </header>
  if @is_brief_open { <ClientBrief on.close={@is_brief_open = false}/> }
}

view Logo() {
  <svg class="logo" viewBox="0 0 24 24" aria-hidden="true">
    <path d="M0 0h12v12H0zM12 12h12v12H12z"/>
    <circle cx="6" cy="18" r="4"/>
    <rect x="15.5" y="3.5" width="5" height="5" rx="1"/>
  </svg>
}
