import widgets/dialog
import widgets/shortcuts
import widgets/toasts
import widgets/tooltips
import ./views/panel { Panel }
import ./state/commands
import ./views/caption { Caption }
import ./views/help { Help }
import ./views/header { Header }
import ./views/matrix { Matrix }
import ./views/toolbar { Toolbar }

view Page() {
  var listener = shortcuts.Listener()

  <div
    class="app"
    on.keydown={if @listener.press(event, commands.commands) is some(id) { commands.run(id) }}
  >
    <Header/>
    <main>
      <Toolbar/>
      <Matrix/>
      <Caption/>
    </main>
    <Panel/>
    if commands.is_help_open { <Help/> }
    <dialog.ConfirmDialog/>
    <toasts.ToastList/>
    <tooltips.Tooltips/>
  </div>
}
