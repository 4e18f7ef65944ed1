import widgets/dialog
import widgets/shortcuts
import ../state/commands

pub view Help() {
  <dialog.Dialog class="help" aria-label="How it works" on.close={commands.show_help(false)}>
    <h2 tabindex="-1" autofocus>"How it works"</h2>
    <ol>
      <li>
        <b>"Paint who needs what. "</b>
        "In a task's row, mark each task whose results it needs. A link is weak if a good guess "
        "would do, and strong if the task can hardly begin without it. Click it again to clear it."
      </li>
      <li>
        <b>"Untangle. "</b>
        "Rows and columns are reordered together, so that most links fall below the diagonal and "
        "flow forward. Tasks that depend on one another in a circle are boxed as a loop."
      </li>
      <li>
        <b>"Agree the assumptions. "</b>
        "Each link that still points backward has to be assumed before its result is known. The "
        "page looks for the weakest set, counting a medium link as 3 weak ones and a strong one as 9."
      </li>
      <li>
        <b>"See when you'll finish. "</b>
        "Enter each task's working days on the Tasks tab. The Schedule tab then shows when each can "
        "start, and each assumption says what it would cost if it's wrong. With a start date, the "
        "calendar button on a task's line books it for a date."
      </li>
    </ol>
    <h3>"Keys"</h3>
    <p>"In the grid, the arrow keys move, and Space or Enter paints."</p>
    <shortcuts.Sheet commands={commands.commands}/>
    <footer><button class="primary" on.click={commands.show_help(false)}>"Close"</button></footer>
  </dialog.Dialog>
}
