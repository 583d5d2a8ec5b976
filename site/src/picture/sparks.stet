// Draws each unit of oxygen that's released, as a spark that drifts from the cell to its patch.
import gpu
import graphics { RenderPass }
import shading { Quad, Vec2, saturate, smoothstep, white }
import ../world { World, handover_ticks }

// `age` goes from 0.0 to 1.0.
data Spark { from: Vec2, to: Vec2, age: F32 }

// From farther away than this many micrometers to a pixel, sparks would only be a haze.
const farthest_blur: F32 = 0.9

pub fn draw(edit pass: RenderPass, world: World, blur: F32) {
  if blur > farthest_blur { return }
  (middle, reach) = (pass.camera.top_left + pass.camera.size / 2, pass.camera.size.length())
  var sparks = List<Spark>()
  for handover in world.handovers {
    if (handover.from - middle).length() > reach { continue }
    age = F32(world.ticks - handover.tick) / F32(handover_ticks)
    sparks.push(Spark { from: handover.from, to: world.tissue.patches[handover.patch].at, age })
  }

  strength = smoothstep(farthest_blur, farthest_blur / 2, blur)
  pass.draw_quads(
    gpu.Buffer.of(sparks),
    :alpha,
    spark => Quad.square(spark.from.mix(spark.to, spark.age * (2 - spark.age)), 3),
    (pixel, spark) => {
      distance = (pixel.uv * 2 - 1).length()
      glow = saturate(smoothstep(0.34, 0.24, distance) + smoothstep(1, 0, distance) * 0.6)
      white.with_alpha(glow * smoothstep(1, 0.7, spark.age) * strength)
    },
  )
}
