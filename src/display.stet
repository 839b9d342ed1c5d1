// Whether the terminal has taken all that was drawn. term_ui's timers go on after half a second
// even if it hasn't, and a warning mustn't run out unseen.
import screen_io { ScreenIo }

pub shared port Output = Backlog { set_behind, is_behind }

pub type Backlog { is_drawing: Bool = false }

pub fn Backlog.new() -> Backlog { Backlog {} }

fn Backlog.set_behind(edit self, is_behind: Bool) { @is_drawing = is_behind }

fn Backlog.is_behind(self) -> Bool { @is_drawing }

// Passes each call on to the screen around it, and tells Output while a frame is on its way.
pub data Watched {}

pub Watched is ScreenIo {
  forward size, palette, is_full_screen, hold, release, write, read, wait_for_resize, suspend

  fn draw(self, text: Str) -> ScreenIo.draw {
    Output.set_behind(true)
    outcome = ScreenIo.draw(text)
    Output.set_behind(false)
    outcome
  }
}
