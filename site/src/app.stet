import widgets/dialog
import widgets/shortcuts
import widgets/toasts
import widgets/tooltips
import ./state/aim
import ./state/commands
import ./state/saved
import ./views/caption { Caption }
import ./views/header { Header }
import ./views/help { Help }
import ./views/matrix { Matrix }
import ./views/panel { Panel }
import ./views/toolbar { Toolbar }

view Page() {
  var listener = shortcuts.Listener()

  <div
    class="app"
    on.mount={aim.watch()}
    on.keydown={if @listener.press(event, commands.commands) is some(id) { commands.run(id) }}
    on.focusin={saved.end_visit()}
  >
    <Header/>
    <main>
      if saved.is_unreadable {
        <p class="alert warning" role="alert">
          "The project that was saved here can't be read, so this is an example."
        </p>
      }
      <Toolbar/>
      <Matrix/>
      <Caption/>
    </main>
    <Panel/>
    if commands.is_help_open { <Help/> }
    <dialog.ConfirmDialog/>
    <toasts.ToastList/>
    <tooltips.Tooltips/>
  </div>
}
