// All that it takes to grow a dish again, which is what its file holds. README.md gives the form.
import json { Json }
import ./design { next_pour }
import ./hours { Minute }
import ./moves { Move, unstopped }
import ./patterns { Pattern }

pub type Format = rings_in_the_gel_1

// The dish shows `minute`, and has been as old as `oldest`.
pub data Journal {
  format: Format,
  pattern: Pattern,
  seed: Size,
  minute: Minute,
  oldest: Minute,
  moves: List<Move>,
}

pub Journal is Json { is_saved = true }

pub fn Journal.new(pattern: Pattern, seed: Size) -> Journal {
  Journal { format: :rings_in_the_gel_1, pattern, seed, minute: 0, oldest: 0, moves: [] }
}

pub fn Journal.write(self) -> Text { json.encode(self) }

// Returns none unless it's a whole dish that a person could have made.
pub fn read(file: [u8]) -> Journal? {
  journal = json.decode_strict<Journal>(file) catch _ { return none }
  if journal.is_possible() { journal } else { none }
}

fn Journal.is_possible(self) -> Bool {
  design = @pattern.design(@seed)
  for k, move in @moves {
    could_be_made = match move {
      :drag(drag) => drag.is_possible()
      :dip(_) => true
      :stop(stop) => next_pour(unstopped(design, @moves[..k]).pours(), stop.minute) is not none
    }

    if not could_be_made or move.ended() > @oldest { return false }
  }

  @minute <= max(@oldest, design.last_minute)
}
