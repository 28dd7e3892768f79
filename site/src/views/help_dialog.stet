import widgets/dialog
import widgets/shortcuts
import ../state/commands
import ../state/dialogs

pub view HelpDialog() {
  <dialog.Dialog class="roomy" aria-label="How it works" on.close={dialogs.close()}>
    <h2>"How it works"</h2>
    <div class="columns">
      <dl class="legend">
        <dt class="stale">"Stale"</dt>
        <dd>
          "The text that this was approved against has changed. Reword it, or say that it’s still right."
        </dd>
        <dt class="stale">"Stale upstream"</dt>
        <dd>"This comes from a text that’s stale. Review that one first."</dd>
        <dt class="missing">"Missing"</dt>
        <dd>"There’s no wording yet, so it’s left out of the export."</dd>
        <dt>"Inherited"</dt>
        <dd>"A regional language follows its parent until you type over it."</dd>
        <dt class="regional">"Regional"</dt>
        <dd>"The region’s own wording, which its parent never overwrites."</dd>
        <dt>"Small fix"</dt>
        <dd>
          "While you edit a cell’s own text, “Save as a small fix” vouches that the meaning is the same. Its translations need no new review, and the cell keeps the approval that it had."
        </dd>
      </dl>
      <div class="stack">
        <shortcuts.Sheet commands={commands.all}/>
        <p>
          "The arrows move. Type to replace a cell, or press "
          <kbd>"Enter"</kbd>
          " to edit it. "
          <kbd>"Delete"</kbd>
          " clears it, so that a regional cell inherits again."
        </p>
        <p>
          "While editing, "
          <kbd>"Enter"</kbd>
          " saves and approves, "
          <kbd>"Shift+Enter"</kbd>
          " starts a new line, and "
          <kbd>"Esc"</kbd>
          " cancels."
        </p>
        <p>"Your work is saved in this browser. To hand it to someone else, use the Table menu."</p>
      </div>
    </div>
    <footer class="row"><button class="end" on.click={dialogs.close()}>"Close"</button></footer>
  </dialog.Dialog>
}
