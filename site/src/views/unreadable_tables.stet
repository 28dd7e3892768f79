// The warnings about saved tables that can't be read.
import browser
import icons { Icon }
import widgets/dialog
import ../state/pointer
import ../state/saving
import ../state/selection
import ../state/unreadable

pub view UnreadableTables() {
  <div>
    for i, text in unreadable.texts key text {
      <div class="alert danger unreadable {pointer.buttons_end_edit}">
        <p role="alert">
          if i > 0 {
            "Another table that this browser saved can’t be read."
          } else if unreadable.is_sample_standing_in {
            "The table that this browser saved can’t be read, so this is the sample."
          } else {
            "A table that this browser saved earlier can’t be read."
          }
        </p>
        <div class="row">
          <button class="small" on.click={download(text)}>
            <Icon name={icons.download}/>"Download it"
          </button>
          <button class="small" on.click={ask_to_discard(text)}>"Discard it…"</button>
        </div>
      </div>
    }
  </div>
}

fn download(text: Str) {
  Files.download(File([text], "phrasebook-unreadable.json"))
  saving.keep_edit()
}

action ask_to_discard(text: Text) {
  skip if running

  saving.keep_edit()
  if await dialog.confirm(
    "Discard the table that can’t be read?",
    detail: "This can’t be undone, so download it first if someone might repair it. The table that’s here stays.",
    accept: "Discard",
    is_destructive: true,
  ) {
    unreadable.discard(text)
    selection.refocus()
  }
}
