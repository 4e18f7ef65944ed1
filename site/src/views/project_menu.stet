import icons { Icon }
import uploads
import widgets/menus
import ../rules/examples { Example }
import ../state/files
import ../state/workspace

pub view ProjectMenu() {
  <menus.Menu class="ghost" aria-label="New">
    view label() {
      <Icon name={icons.file_plus}/><span class="wide-only">"New"</span>
    }
    <menus.MenuItem on.click={files.start_new()}>"Blank project"</menus.MenuItem>
    for example in Example.all {
      <menus.MenuItem on.click={files.open_example(example)}>
        "Example: {example.title}"
      </menus.MenuItem>
    }
  </menus.Menu>
  <uploads.FileButton
    class="ghost"
    aria-label="Open"
    data-tip="Open a project file, or a grid in a CSV file"
    accept=".json,.csv,.tsv"
    multiple={false}
    on.files={for file in value { files.open(file) }}
  >
    <Icon name={icons.folder_open}/><span class="wide-only">"Open"</span>
  </uploads.FileButton>
  <menus.Menu class="ghost" aria-label="Download" disabled={workspace.project.size() == 0}>
    view label() {
      <Icon name={icons.download}/><span class="wide-only">"Download"</span>
    }
    <menus.MenuItem on.click={files.download_project()}>"Whole project (JSON)"</menus.MenuItem>
    <menus.MenuItem on.click={files.download_grid()}>"Just the grid (CSV)"</menus.MenuItem>
  </menus.Menu>
}
