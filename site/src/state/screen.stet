// Whether the window is too narrow for the grid and the side pane to sit beside each other.
const narrow = "(max-width: 50rem)"

pub var is_narrow = Window.matches_media(narrow)

task follow_window {
  loop {
    await Window.wait_for(["resize"])
    @is_narrow = Window.matches_media(narrow)
  }
}
