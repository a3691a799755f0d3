// The glow round a lit dish, which streams away from the lamp.
import graphics { Frame, Texture }
import shading { Camera2d, Vec2, black, exp, noise, transparent, vec2 }
import ./form { Form }
import ./lightbox
import ./scan { Scan }

// A glow has no fine detail, so each of its pixels is this many of the dish's units.
const coarseness = 4

pub fn render(edit frame: Frame, camera: Camera2d, scan: Scan, form: Form, lamp: Vec2) -> Texture {
  size = camera.size / coarseness
  (width, height) = (size.x.to_int_clamped(1, 512), size.y.to_int_clamped(1, 512))
  lit = frame.render_to_texture(width, height, transparent, (edit pass) => {
    pass.camera = camera
    pass.fill(pixel => lightbox.light_through(pixel.position_2d(), coarseness, scan, form, lamp))
  })

  wide = blur(edit frame, lit, vec2(1, 0) / size)
  soft = blur(edit frame, wide, vec2(0, 1) / size)
  stream(edit frame, soft, from: (lamp - camera.top_left) / camera.size)
}

fn blur(edit frame: Frame, picture: Texture, stride: Vec2) -> Texture {
  frame.render_to_texture(picture.width, picture.height, transparent, (edit pass) => {
    pass.fill(pixel => {
      var light = black
      for k in -6..=6 {
        light += picture.sample(pixel.uv + stride * F32(k)).rgb() * exp(F32(k * k) / -18)
      }

      light / 7.3
    })
  })
}

fn stream(edit frame: Frame, picture: Texture, from: Vec2) -> Texture {
  frame.render_to_texture(picture.width, picture.height, transparent, (edit pass) => {
    pass.fill(pixel => {
      var light = black
      for k in 0..24 {
        light += picture.sample(pixel.uv.mix(from, F32(k) / 64)).rgb() * exp(F32(k) / -7)
      }

      rays = 0.6 + noise((pixel.uv - from).normalize_or_zero() * 6) * 0.8
      light * (rays / 7)
    })
  })
}
