// Starting, opening and downloading projects.
import browser
import json
import widgets/dialog
import widgets/toasts
import ../rules/direction { isolated }
import ../rules/examples { Example }
import ../rules/project { Project }
import ../rules/spreadsheet { Unreadable }
import ./grid
import ./panel_tabs
import ./workspace

// The browser wouldn't store a project that's any larger.
const max_file_bytes = 5_000_000

pub action start_new() {
  skip if running

  if not await replace_project(Project()) { return }

  // It's easier to paint a new grid while its rows keep still.
  grid.show_untangled(false)
  panel_tabs.start_adding()
}

pub action open_example(example: Example) {
  skip if running

  if await replace_project(example.project()) { grid.show_untangled(true) }
}

pub action open(file: File) {
  queue if running

  project = await read(file) catch error {
    name = isolated(Files.name(file))
    toasts.show("{name} wasn't opened. {error.reason}", kind: :error, duration: 15s)
    return
  }

  _ = await replace_project(project)
}

fn read(file: File) -> Project {
  if Files.size(file) > max_file_bytes { fail Unreadable { reason: "It's too large." } }
  text = await Files.read_text(file)
    else fail Unreadable { reason: "It has to be a project file, or a CSV file in UTF-8." }
  if json.try_decode<Project>(text) is some(project) { return project }

  // A grid's title may begin with a brace too, so that decides only which reason to give.
  spreadsheet.read(text) catch error {
    if not text.trim().starts_with("\{") { fail error }
    fail Unreadable { reason: "It isn't a project file from this page, or it's damaged." }
  }
}

// The browser keeps just one project, so this asks before it replaces someone's own work.
fn replace_project(take project: Project) -> Bool {
  has_own_work = workspace.project.size() > 0
    and Example.all.all(it => not it.project().has_contents_of(workspace.project))
  if has_own_work {
    detail = "This browser keeps one project at a time. To keep this one, download it first."
    is_sure = await dialog.confirm(
      "Replace the open project?",
      detail: detail,
      accept: "Replace",
      is_destructive: true,
    )
    if not is_sure { return false }
  }

  workspace.open(project)
  true
}

pub fn download_project() { download(json.encode(workspace.project), "json") }

pub fn download_grid() {
  download(spreadsheet.write(workspace.project, grid.shown_order), "csv")
}

fn download(text: Str, extension: Str) {
  Files.download(File([text], "{workspace.project.label()}.{extension}"))
}
