// The dish on its bench.
import browser
import graphics { Frame }
import math { tau }
import shading { Camera2d, Vec2, black, direction, vec2 }
import ./bench
import ./dish { Dish }
import ./lattice
import ./scan { Scan }
import ./shapes

pub type World { dish: Dish }

pub fn World.new(seed: Int) -> World {
  var dish = Dish(shapes.trace_curve(120, t => direction(t * tau) * vec2(240, 180)), seed)
  dish.apply(:drop(:rubine, vec2(-110, -60), 1500))
  dish.apply(:drop(:aurel, vec2(90, -70), 1500))
  dish.apply(:drop(:cerule, vec2(-80, 70), 1500))
  dish.apply(:drop(:viridine, vec2(110, 60), 1500))
  World { dish }
}

// The page calls this 60 times for each second that passes.
pub fn World.tick(edit self) {
  for _ in 0..3 { @dish.step() }
}

// Shows the whole sheet and a margin, in a picture of this size.
pub fn camera_for(picture: Vec2) -> Camera2d {
  size = picture * ((lattice.size + 16) / picture.max(vec2(1, 1))).max_abs_component()
  Camera2d { top_left: size * -0.5, size }
}

pub fn World.draw(self, canvas: HTMLCanvasElement) {
  var frame = Frame.new(canvas)
  camera = camera_for(vec2(F32(frame.width), F32(frame.height)))
  pixel_size = camera.size.y / F32(frame.height)
  scan = Scan(edit frame, @dish.cells, pixel_size)
  frame.render_to_screen(black, (edit pass) => {
    pass.camera = camera
    pass.fill(pixel => bench.color_at(pixel.position_2d(), pixel_size, scan, @dish.form))
  })
}
