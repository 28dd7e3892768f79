import browser
import icons { Icon }
import uploads
import widgets/dialog
import ../state/dialogs

// Asks for a file, and sends its text. One that isn't text is sent as empty, which no reader
// accepts.
pub view FileDialog(title: Str, problem: Str, children: view(), on.read: Text) {
  action read(files: List<File>) {
    skip if running

    file = files.first() else return
    text = await Files.read_text(file)
    on.read(text else "")
  }

  <dialog.Dialog aria-label={title} on.close={dialogs.close()}>
    <h2>{title}</h2>
    <p>children()</p>
    <uploads.DropZone class="empty" on.files={read(value)}>
      <Icon name={icons.upload}/>
      <p>"Drop a JSON file here"</p>
      <uploads.FileButton accept=".json" multiple={false} on.files={read(value)}>
        "Choose a file"
      </uploads.FileButton>
    </uploads.DropZone>
    if not problem.is_empty() { <p class="alert danger" role="alert">{problem}</p> }
    <footer class="row"><button class="end" on.click={dialogs.close()}>"Cancel"</button></footer>
  </dialog.Dialog>
}
