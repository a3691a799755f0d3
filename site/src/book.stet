// The book of designs, and going from one dish to the next.
import widgets/dialog
import ./journal { Journal }
import ./patterns { Pattern }
import ./studio
import ./timing

// Until the person takes over, each dish is polished when it's finished, and the next one follows.
pub var is_touring = true

// Whether the person turned the book's switch off themselves, and haven't turned it on since.
var is_tour_refused = false

const time_on_show = 15s

task tour {
  run while @is_touring and studio.is_polished and timing.pace != :paused

  await sleep(time_on_show)
  await start_over(studio.pattern.next())
}

pub fn set_switch(is_on: Bool) {
  @is_touring = is_on
  @is_tour_refused = not is_on
}

// Keeps this dish. Unlike the switch, that only lasts until a design is chosen.
pub fn stop() { @is_touring = false }

pub fn note_finished() {
  if @is_touring { studio.set_polished(true) }
}

pub fn start_over(chosen: Pattern) {
  if not await may_replace() { return }
  studio.begin(Journal(chosen, seed: studio.dish_number + 1))
  @is_touring = chosen != :blank and not @is_tour_refused
}

// Keeping a dish also stops the book, or it would soon ask again.
pub fn may_replace() -> Bool {
  if not studio.is_unsaved() { return true }
  is_unwanted = await dialog.confirm(
    "Throw this dish away?",
    detail: "It has changes that aren't saved, and they can't be brought back.",
    accept: "Throw it away",
    decline: "Keep it",
    is_destructive: true,
  )
  if not is_unwanted { stop() }
  is_unwanted
}
