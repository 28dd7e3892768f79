import widgets/toasts
import widgets/tooltips
import ./state/commands
import ./state/cursor
import ./views/bars { Masthead, Toolbar }
import ./views/grid { Grid }

view Page() {
  task focus_first_cell { cursor.refocus() }

  <main class="app" on.keydown={commands.press(event, event.target_is_self)}>
    <Masthead/>
    <Toolbar/>
    <div class="workspace"><Grid/></div>
    <toasts.ToastList/>
    <tooltips.Tooltips/>
  </main>
}
