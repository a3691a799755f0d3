// A dish that's being made to a design, which may change as it goes.
import browser
import graphics { Frame, RenderPass, Texture }
import shading { Camera2d, Vec2, abs, black, exp, saturate, sin, smoothstep, vec2 }
import ./bench
import ./cell { Cell }
import ./conservation
import ./cursor { Cursor }
import ./design { Cue, Design }
import ./dish { keeps_bands, keeps_salt, pours }
import ./glow
import ./growth { Growth, Progress, has_followed }
import ./lattice
import ./lightbox
import ./salts { Salt }
import ./scan { Scan }

const polishing_seconds = 1.8

// Thousands of marks may be due in one minute, and the controls have to answer meanwhile.
const cues_at_once = 50

// A copy of the dish is `kept` as it passes each of the
// `bookmarks`, so that it can go back there without growing again.
//
// `polish` goes from 0.0 on the bench to 1.0 on the lightbox, whose lamp is behind the place
// `lamp`.
pub type World {
  design: Design,
  seed: Int,
  growth: Growth,
  bookmarks: List<Progress> = [],
  kept: List<Growth> = [],
  polish: F32 = 0,
  lamp: Vec2 = Vec2.zero(),
  seconds: F32 = 0,
}
  // However it got to its age, a dish has followed the design as that now stands.
  claim every later in 0..@design.cues.size {
    every earlier in 0..later { @design.cues[earlier].minute <= @design.cues[later].minute }
  }
  claim has_followed(@growth, @design.cues)
  claim every growth in @kept { has_followed(growth, @design.cues) }
  // It has at most one copy for each bookmark, however old it is.
  claim every k in 0..@kept.size {
    @bookmarks.has(@kept[k].progress())
      and every other in 0..k { @kept[other].progress() != @kept[k].progress() }
  }
  // As time runs forward, a world's solids stay where they are, and it loses no salt.
  claim every method except [seek] { keeps_bands(old @cells(), @cells()) }
  claim every method except [seek] { keeps_salt(old @cells(), @cells()) }
  // Only a step, a mark or a change of time changes any cell at all.
  claim every method except [step, follow_design, seek] { identical(@cells(), old @cells()) }

pub fn World.new(take design: Design, seed: Int) -> World {
  design.cues.sort_by(cue => cue.minute)
  var world = World { growth: Growth(design.outline, seed), design, seed }
  world.follow_design()
  world
}

pub fn World.step(edit self) {
  require not @is_behind()
  claim @minute() == old @minute() + 1

  // No salt comes or goes, unless the design pours it at this minute.
  claim every salt: Salt {
    is_due(old @design.cues, @minute(), salt) or has_as_much(old @cells(), @cells(), salt)
  }

  @growth.step()
  @follow_design()
}

spec fn World.cells(self) -> [Cell] { @growth.dish.cells.items() }

spec fn is_due(cues: [Cue], minute: Int, salt: Salt) -> Bool {
  any cue in cues { cue.minute == minute and pours(cue.mark, salt) }
}

spec fn has_as_much(before: [Cell], after: [Cell], salt: Salt) -> Bool {
  conservation.total(after, salt) == conservation.total(before, salt)
}

// Whether a cue that's due has yet to be made. The dish can't take a step until none is.
pub fn World.is_behind(self) -> Bool { @design.cues.get(@growth.had.size)?.minute == @minute() }

pub fn World.follow_design(edit self) {
  claim @minute() == old @minute()
  claim if every cue in @design.cues { cue.minute != @minute() } {
    identical(@cells(), old @cells())
  }

  claim every salt: Salt {
    is_due(old @design.cues, @minute(), salt) or has_as_much(old @cells(), @cells(), salt)
  }

  @keep_if_bookmarked()
  for _ in 0..cues_at_once {
    if not @is_behind() { break }
    @growth.apply(@design.cues[@growth.had.size])
    @keep_if_bookmarked()
  }
}

fn World.keep_if_bookmarked(edit self) {
  here = @growth.progress()
  if @bookmarks.has(here) and not @kept.any(growth => growth.progress() == here) {
    @kept.push(@growth)
  }
}

// Gives the design new cues, and leaves the dish as near to minute `goal` as it can be without
// growing. That may mean starting again. Cues that share a minute are made in the order given.
pub fn World.seek(edit self, take cues: List<Cue>, goal: Size, take bookmarks: List<Progress>) {
  claim is_permutation(@design.cues, old cues) and @minute() <= goal

  // It never starts from further back than it has to.
  claim every growth in old @kept + [old @growth] {
    not (growth.is_on_course(@design.cues) and @minute() < growth.dish.minute <= goal)
  }

  cues.sort_by(cue => cue.minute)
  @kept.retain(growth => growth.is_on_course(cues))
  will_do = @minute() <= goal and @growth.is_on_course(cues)
  best: read Growth? =
    @kept.max_by(growth => (growth.dish.minute <= goal, growth.dish.minute, growth.had.size))
  if best is some(copied) and copied.dish.minute <= goal {
    if not will_do or copied.dish.minute > @minute() { @growth = copied }
  } else if not will_do {
    @growth = Growth(@design.outline, @seed)
  }

  @kept.retain(growth => bookmarks.has(growth.progress()))
  @design.cues = cues
  @bookmarks = bookmarks
}

// The lamp follows the pointer, and wanders when there's none.
pub fn World.animate(edit self, seconds: F32, is_polished: Bool, pointer: Vec2?) {
  @seconds += seconds
  @polish =
    saturate(@polish + (if is_polished { seconds } else { -3 * seconds }) / polishing_seconds)
  goal = pointer else vec2(sin(@seconds * 0.41) * 140, sin(@seconds * 0.29) * 85)
  @lamp = goal.mix(@lamp, exp(-6 * seconds))
}

pub fn World.is_finished(self) -> Bool { @minute() >= @design.last_minute }

pub fn World.minute(self) -> Int { @growth.dish.minute }

// Shows the whole sheet and a margin, in a picture of this size.
pub fn camera_for(picture: Vec2) -> Camera2d {
  size = picture * ((lattice.size + 16) / picture.max(vec2(1, 1))).max_abs_component()
  Camera2d { top_left: size * -0.5, size }
}

pub fn World.draw(self, canvas: HTMLCanvasElement, cursor: Cursor) {
  var frame = Frame.new(canvas)
  camera = camera_for(vec2(F32(frame.width), F32(frame.height)))
  pixel_size = camera.size.y / F32(frame.height)
  scan = Scan(edit frame, @growth.dish.cells, pixel_size)
  halo = if @polish > 0 {
    glow.render(edit frame, camera, scan, @growth.dish.form, @lamp)
  } else {
    none
  }

  frame.render_to_screen(black, (edit pass) => {
    pass.camera = camera
    if @polish < 1 {
      pass.fill(pixel => bench.color_at(pixel.position_2d(), pixel_size, scan, @growth.dish.form))
      cursor.draw(edit pass, pixel_size)
    }

    if halo is some(texture) { @draw_polished(edit pass, pixel_size, scan, texture) }
  })
}

// The polish sweeps across the picture behind a bright edge.
fn World.draw_polished(self, edit pass: RenderPass, pixel_size: F32, scan: Scan, halo: Texture) {
  swept = smoothstep(0, 1, @polish) * 1.4 - 0.2
  pass.fill_with_alpha(:alpha, pixel => {
    scattered = halo.sample(pixel.uv).rgb()
    color =
      lightbox.color_at(pixel.position_2d(), pixel_size, scan, @growth.dish.form, @lamp, scattered)
    behind = swept - pixel.uv.dot(vec2(0.75, 0.25))
    (color + scattered * exp(-60 * abs(behind))).with_alpha(smoothstep(-0.03, 0.01, behind))
  })
}
