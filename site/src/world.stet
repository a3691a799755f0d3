// A dish that's being made to a design.
import browser
import graphics { Frame, RenderPass, Texture }
import shading { Camera2d, Vec2, abs, black, exp, saturate, sin, smoothstep, vec2 }
import ./bench
import ./conservation
import ./cursor
import ./design { Design, Cue }
import ./dish { Dish, Mark, keeps_bands, keeps_salt, pours }
import ./glow
import ./hand { Hand, Tool }
import ./lattice
import ./lightbox
import ./salts { Salt }
import ./scan { Scan }

const polishing_seconds = 1.8

// `polish` goes from 0.0 on the bench to 1.0 on the lightbox, whose lamp is behind the place
// `lamp`.
pub type World {
  design: Design,
  dish: Dish,
  polish: F32 = 0,
  lamp: Vec2 = Vec2.zero(),
  seconds: F32 = 0,
}
  // Whatever the page does with a world, its solids stay where they are, and it loses no salt.
  claim every method { keeps_bands(old @dish.cells.items(), @dish.cells.items()) }
  claim every method { keeps_salt(old @dish.cells.items(), @dish.cells.items()) }
  // Only a step or a mark changes any cell at all.
  claim every method except [step, apply, follow_design] {
    identical(@dish.cells.items(), old @dish.cells.items())
  }

pub fn World.new(take design: Design, seed: Int) -> World {
  var world = World { dish: Dish(design.outline, seed), design }
  world.follow_design()
  world
}

pub fn World.step(edit self) {
  claim @dish.steps == old @dish.steps + 1

  // No salt comes or goes, unless the design pours it at this step.
  claim every salt: Salt {
    is_due(old @design.cues, @dish.steps, salt) or has_as_much(old @dish, @dish, salt)
  }

  @dish.step()
  @follow_design()
}

spec fn is_due(cues: [Cue], step: Int, salt: Salt) -> Bool {
  any cue in cues { cue.step == step and pours(cue.mark, salt) }
}

spec fn has_as_much(before: Dish, after: Dish, salt: Salt) -> Bool {
  conservation.total(after.cells.items(), salt) == conservation.total(before.cells.items(), salt)
}

pub fn World.apply(edit self, mark: Mark) {
  claim every salt: Salt { pours(mark, salt) or has_as_much(old @dish, @dish, salt) }

  @dish.apply(mark)
}

fn World.follow_design(edit self) {
  claim @dish.steps == old @dish.steps
  claim if every cue in @design.cues { cue.step != @dish.steps } {
    identical(@dish.cells.items(), old @dish.cells.items())
  }

  claim every salt: Salt {
    is_due(old @design.cues, @dish.steps, salt) or has_as_much(old @dish, @dish, salt)
  }

  for cue in @design.cues {
    if cue.step == @dish.steps { @dish.apply(cue.mark) }
  }
}

// The lamp follows the pointer, and wanders when there's none.
pub fn World.animate(edit self, seconds: F32, is_polished: Bool, pointer: Vec2?) {
  @seconds += seconds
  @polish =
    saturate(@polish + (if is_polished { seconds } else { -3 * seconds }) / polishing_seconds)
  goal = pointer else vec2(sin(@seconds * 0.41) * 140, sin(@seconds * 0.29) * 85)
  @lamp = goal.mix(@lamp, exp(-6 * seconds))
}

pub fn World.is_finished(self) -> Bool { @dish.steps >= @design.steps }

pub fn World.steps(self) -> Int { @dish.steps }

// Shows the whole sheet and a margin, in a picture of this size.
pub fn camera_for(picture: Vec2) -> Camera2d {
  size = picture * ((lattice.size + 16) / picture.max(vec2(1, 1))).max_abs_component()
  Camera2d { top_left: size * -0.5, size }
}

pub fn World.draw(self, canvas: HTMLCanvasElement, hand: Hand, tool: Tool) {
  var frame = Frame.new(canvas)
  camera = camera_for(vec2(F32(frame.width), F32(frame.height)))
  pixel_size = camera.size.y / F32(frame.height)
  scan = Scan(edit frame, @dish.cells, pixel_size)
  halo = if @polish > 0 { glow.render(edit frame, camera, scan, @dish.form, @lamp) } else { none }
  frame.render_to_screen(black, (edit pass) => {
    pass.camera = camera
    if @polish < 1 {
      pass.fill(pixel => bench.color_at(pixel.position_2d(), pixel_size, scan, @dish.form))
      cursor.draw(edit pass, hand, tool, pixel_size)
    }

    if halo is some(texture) { @draw_polished(edit pass, pixel_size, scan, texture) }
  })
}

// The polish sweeps across the picture behind a bright edge.
fn World.draw_polished(self, edit pass: RenderPass, pixel_size: F32, scan: Scan, halo: Texture) {
  swept = smoothstep(0, 1, @polish) * 1.4 - 0.2
  pass.fill_with_alpha(:alpha, pixel => {
    scattered = halo.sample(pixel.uv).rgb()
    color = lightbox.color_at(pixel.position_2d(), pixel_size, scan, @dish.form, @lamp, scattered)
    behind = swept - pixel.uv.dot(vec2(0.75, 0.25))
    (color + scattered * exp(-60 * abs(behind))).with_alpha(smoothstep(-0.03, 0.01, behind))
  })
}
