// A dish that's being made to a design.
import browser
import graphics { Frame }
import shading { Camera2d, Vec2, black, vec2 }
import ./bench
import ./cursor
import ./design { Design }
import ./dish { Dish, Mark }
import ./hand { Hand, Tool }
import ./lattice
import ./scan { Scan }

pub type World { design: Design, dish: Dish }

pub fn World.new(take design: Design, seed: Int) -> World {
  var world = World { dish: Dish(design.outline, seed), design }
  world.follow_design()
  world
}

pub fn World.step(edit self) {
  @dish.step()
  @follow_design()
}

pub fn World.apply(edit self, mark: Mark) { @dish.apply(mark) }

fn World.follow_design(edit self) {
  for move in @design.moves {
    if move.step == @dish.steps { @dish.apply(move.mark) }
  }
}

// A step stands for a minute, since a real dish takes days.
pub fn World.hours(self) -> Int { @dish.steps / 60 }

// Shows the whole sheet and a margin, in a picture of this size.
pub fn camera_for(picture: Vec2) -> Camera2d {
  size = picture * ((lattice.size + 16) / picture.max(vec2(1, 1))).max_abs_component()
  Camera2d { top_left: size * -0.5, size }
}

pub fn World.draw(self, canvas: HTMLCanvasElement, hand: Hand, tool: Tool) {
  var frame = Frame.new(canvas)
  camera = camera_for(vec2(F32(frame.width), F32(frame.height)))
  pixel_size = camera.size.y / F32(frame.height)
  scan = Scan(edit frame, @dish.cells, pixel_size)
  frame.render_to_screen(black, (edit pass) => {
    pass.camera = camera
    pass.fill(pixel => bench.color_at(pixel.position_2d(), pixel_size, scan, @dish.form))
    cursor.draw(edit pass, hand, tool, pixel_size)
  })
}
