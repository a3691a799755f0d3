// What the person has in hand, and what their presses and drags do to the dish.
import shading { Vec2 }
import ./book
import ./cursor { Cursor }
import ./hand { Grip, Portion, Strength, Tool, Touch }
import ./history { Deed }
import ./moves { Dip, Stop }
import ./salts { Salt }
import ./studio
import ./timing

pub var tool = Tool.dropper
pub var salt = Salt.rubine
pub var strength: Strength = 3

// Where the tool is, unless it has been put away.
pub var place: Vec2? = none

pub live is_down = studio.history.under_way is not none
pub live cursor = Cursor { tool: @tool, place: @place, drag: studio.history.under_way?.drag }

live portion = Portion { salt: @salt, strength: @strength }
live grip = Grip { tool: @tool, portion: @portion }

pub fn pick_up(chosen: Tool) {
  @tool = chosen
  take_over()
  put_away()
}

pub fn fill_dropper(chosen: Salt) {
  @salt = chosen
  pick_up(:dropper)
}

pub fn set_strength(notch: Strength) { @strength = notch }

pub fn toggle_polish() {
  if studio.is_polished { take_over() } else { studio.set_polished(true) }
  put_away()
}

pub fn dip_edge() {
  work(:add(:dip(Dip { minute: timing.minute, portion: @portion })))
}

// This leaves a polished dish as it is.
pub fn stop_design() {
  if studio.coming_pour is none { return }
  _ = studio.record(:add(:stop(Stop { minute: timing.minute })))
  book.stop()
}

fn work(take deed: Deed) {
  if studio.record(deed) { take_over() }
}

// Brings the dish back to the bench, and keeps it there.
fn take_over() {
  studio.set_polished(false)
  book.stop()
}

// ## Drags

// Any press keeps the dish. On a polished one, it only moves the lamp.
pub fn press(pointer: Vec2) {
  book.stop()
  touch = aim_at(pointer)
  if studio.is_polished { break_off() } else { work(:press(@tool, touch)) }
}

pub fn move_to(pointer: Vec2) {
  touch = aim_at(pointer)
  if @is_down { work(:move_to(touch)) }
}

fn aim_at(pointer: Vec2) -> Touch {
  touch = @grip.touch(pointer, timing.minute)
  @place = touch.place()
  touch
}

pub fn let_go() {
  work(:let_go(@grip.touch(@place else return, timing.minute)))
}

// For a key, which is let go at once. A tool that's dragged stays down until the next time.
pub fn press_or_let_go(pointer: Vec2) {
  if @is_down {
    let_go()
  } else {
    press(pointer)
    if @tool is :dropper | :tweezers { let_go() }
  }
}

pub fn break_off() {
  if @is_down { work(:break_off(timing.minute)) }
}

// Takes the tool off the picture, which breaks off any drag.
pub fn put_away() {
  break_off()
  @place = none
}
