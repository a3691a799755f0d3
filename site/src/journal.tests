import shading { vec2 }
import ./hand { Grip, Portion, Tool }
import ./history { History }
import ./moves { Dip, Stop }
import ./helpers/drags { grip_of }

const example = """
  \{"format":"rings_in_the_gel_1","pattern":"moth","seed":1,"minute":120,"oldest":240,"moves":[
    \{"move":"drag","tool":"dropper","lifted":61,"touches":[
      \{"minute":60,"x":-60,"y":0,"drop":\{"salt":"rubine","strength":3}},
      \{"minute":61,"x":-15,"y":0,"drop":\{"salt":"rubine","strength":5}}]},
    \{"move":"drag","tool":"wire","lifted":9,"joins":"both","touches":[
      \{"minute":7,"x":0,"y":-200},\{"minute":8,"x":0,"y":200},\{"minute":9,"x":1,"y":200}]},
    \{"move":"drag","tool":"outline","lifted":30,"touches":[
      \{"minute":20,"x":0,"y":0},\{"minute":20,"x":90,"y":0},\{"minute":20,"x":90,"y":90}]},
    \{"move":"dip","minute":200,"portion":\{"salt":"aurel","strength":1}},
    \{"move":"stop","minute":100}]}
  """

test "a file in the README's form is read" {
  journal = read(example) else panic("it should be read")
  expect (journal.pattern, journal.seed, journal.minute, journal.oldest) == (:moth, 1, 120, 240)
  expect journal.moves.map(move => (move.began(), move.ended()))
    == [(60, 61), (7, 9), (20, 30), (200, 200), (100, 100)]
}

test "a wire from before ends were joined is read, makes no join, and is saved as it was" {
  old_file = example.replace(`"joins":"both",`, "")
  for (file, joins) in [(example, 2), (old_file, 0)] {
    journal = read(file) else panic("it should be read")
    cues = moves.added_to(Pattern.blank.design(1), journal.moves).cues
    expect cues.count(cue => cue.mark is :join(_, _)) == joins
    expect journal.write().contains("joins") == (joins > 0)
  }
}

test "an outline in a file may be narrower than one that's drawn" {
  expect read(example.replace(`"x":90,"y":90`, `"x":90,"y":20`)) is not none
}

test "no part of a file is read as a dish" {
  for size in 0..example.size { expect read(example.bytes[..size]) is none }
}

test "a file is refused if it holds what nobody could have done" {
  (from, to) = each(
    ("gel_1", "gel_2"),
    (`"moth"`, `"wasp"`),
    (`"seed":1,`, ""),
    (`"seed":1,`, `"seed":-1,`),
    (`"seed":1,`, `"seed":1,"cells":[],`),
    (`"minute":120`, `"minute":-1`),
    (`"minute":120`, `"minute":9001`),
    (`"minute":120`, `"minute":1.5`),
    (`"oldest":240`, `"oldest":199`),
    (`"aurel"`, `"pepper"`),
    (`"strength":5`, `"strength":6`),
    (`"strength":1`, `"strength":0`),
    (`"rubine","strength":5`, `"cerule","strength":5`),
    (`,"drop":{"salt":"rubine","strength":5}`, ""),
    (`"dropper"`, `"knife"`),
    (`"wire"`, `"dropper"`),
    (`"x":-15`, `"x":-16`),
    (`"x":0,"y":200`, `"x":0,"y":-198`),
    (`"x":1,`, `"x":1e7,`),
    (`"x":1,`, `"x":1e99,`),
    (`"x":1,`, `"x":"NaN",`),
    (`"minute":7`, `"minute":-7`),
    (`"minute":8`, `"minute":6`),
    (`"lifted":9`, `"lifted":8`),
    (`"lifted":9`, `"lifted":10`),
    (`"both"`, `"last"`),
    (`"both"`, `"first"`),
    (`"wire"`, `"knife"`),
    (`"lifted":61,`, `"lifted":61,"joins":"first",`),
    (`{"minute":7,"x":0,"y":-200},{"minute":8,"x":0,"y":200},`, ""),
    (`"x":90,"y":90`, `"x":90,"y":4`),
    (`"x":90,"y":90`, `"x":180,"y":0`),
    (`"stop","minute":100}`, `"stop","minute":100},{"move":"stop","minute":50}`),
    (`"stop","minute":100}`, `"drag","tool":"knife","lifted":0,"touches":[]}`),
  )
  expect example.contains(from) and read(example.replace(from, to)) is none
}

// A leap may go far beyond any screen.
type Input =
  | press(Tool, Portion, i16, i16)
  | nudge(i8, i8)
  | leap(i32, i32)
  | let_go
  | break_off
  | dip(Portion)
  | stop
  | pass_time(u8)
  | regrow
  | undo
  | redo

test "whatever is done to a dish, its file opens as it was saved, even in the middle of a drag" (
  pattern: Pattern,
  seed: Size,
  inputs: List<Input>,
) {
  set_time_limit(5m)
  var history = History(), journal = Journal(pattern, seed)
  var grip = grip_of(:wire), place = vec2(0, 0)
  for input in inputs {
    now = journal.minute
    match input {
      :press(tool, portion, x, y) => {
        (grip, place) = (Grip { tool, portion }, vec2(F32(x), F32(y)) / 100)
        _ = history.record(:press(tool, grip.touch(place, now)))
      }
      :nudge(x, y) => place += vec2(F32(x), F32(y)) / 3
      :leap(x, y) => place = vec2(F32(x), F32(y)) / 100
      :let_go => _ = history.record(:let_go(grip.touch(place, now)))
      :break_off => _ = history.record(:break_off(now))
      :dip(portion) => _ = history.record(:add(:dip(Dip { minute: now, portion })))
      :stop => if next_pour(unstopped(pattern.design(seed), history.moves()).pours(), now)
          is not none {
        _ = history.record(:add(:stop(Stop { minute: now })))
      }
      :pass_time(minutes) => journal.minute += minutes
      :regrow => journal.minute = 0
      :undo => journal.minute = history.undo() else now
      :redo => journal.minute = history.redo() else now
    }

    _ = history.record(:move_to(grip.touch(place, journal.minute)))
    journal.oldest = max(journal.oldest, journal.minute)
  }

  journal.moves = history.moves()
  expect read(journal.write()) == journal
}
