// Saving the dish as a file, and opening one.
import router
import widgets/toasts
import ./book
import ./journal { Journal }
import ./studio
import ./timing
import ./travel

task warn_before_leaving {
  run while studio.is_unsaved()

  await router.ask_before_leaving("Leave this dish? It isn't saved.")
}

pub fn save() {
  journal = Journal {
    ..Journal(studio.pattern, studio.seed),
    minute: timing.goal,
    oldest: timing.oldest,
    moves: studio.moves_made,
  }

  file = Files.from_bytes("rings-in-the-gel.dish", "application/octet-stream", journal.write())
  Files.download(file)
  studio.note_saved()
}

pub action open(file: File) {
  restart if running

  saved = await read_dish(file) else {
    toasts.show("That isn't a whole dish that these tools could make.", kind: :error)
    return
  }

  if not await book.may_replace() { return }
  minute = saved.minute
  studio.begin(saved)
  travel.go_to(minute)
}

fn read_dish(file: File) -> Journal? { journal.read(try await Files.read_bytes(file)) }
