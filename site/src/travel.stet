// Going back and forth in a dish's time, by the timeline, Undo or Redo.
import ./book
import ./hours { Minute }
import ./studio
import ./timing
import ./tools

pub fn go_to(minute: Minute) {
  tools.break_off()
  book.stop()
  timing.jump_to(minute)
}

pub fn undo() { go_to(studio.undo() else return) }

pub fn redo() { go_to(studio.redo() else return) }
