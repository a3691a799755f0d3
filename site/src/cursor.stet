// Shows where the tool will act, and an outline while it's being drawn.
import gpu
import graphics { RenderPass }
import shading { Quad, Vec2, abs, rgb, smoothstep }
import ./gates { tweezers_radius }
import ./gel { knife_radius }
import ./hand { Drag, Tool }
import ./shapes { Stroke }
import ./wetting { drop_radius }

const chalk = rgb(1, 0.95, 0.85)

// The tool in hand, its `place` if it's over the picture, and its `drag` if it's down.
pub data Cursor { tool: Tool, place: Vec2?, drag: Drag? }

table ring_radius(tool: Tool) -> F32 {
  :dropper          => drop_radius
  :tweezers         => tweezers_radius
  :knife            => knife_radius
  :wire or :outline => 2
}

// A thin line that runs round a stroke, at this distance from it.
data Guide { stroke: Stroke, radius: F32, opacity: F32 }

fn Cursor.guides(self) -> List<Guide> {
  place = @place else return []
  var all: List<Guide> = [
    Guide { stroke: Stroke { from: place, to: place }, radius: ring_radius(@tool), opacity: 0.6 },
  ]
  if @tool != :outline { return all }
  trail = (@drag else return all).trail()
  all.push(Guide { stroke: Stroke { from: place, to: trail[0] }, radius: 0, opacity: 0.15 })
  for k, from in trail {
    all.push(Guide {
      stroke: Stroke { from, to: trail.get(k + 1) else place },
      radius: 0,
      opacity: 1,
    })
  }

  all
}

pub fn Cursor.draw(self, edit pass: RenderPass, pixel_size: F32) {
  pass.draw_quads(
    gpu.Buffer.of(@guides()),
    :alpha,
    guide => Quad.stroke(guide.stroke.from, guide.stroke.to, guide.radius + pixel_size * 2),
    (pixel, guide) => {
      distance = abs(guide.stroke.distance_to(pixel.position_2d()) - guide.radius)
      chalk.with_alpha(guide.opacity * smoothstep(pixel_size * 1.5, 0, distance))
    },
  )
}
