// The picture that the sheet receives. Each connection spreads its landing place's light over an
// arbor, which starts out wide and is pruned as it matures. That's what sharpens the picture.
import gpu
import graphics { Frame, RenderPass, Texture }
import shading { Quad, Rgb, Rgba, Vec2, mix, smoothstep, transparent }
import ../rules/growth { Growth }
import ../rules/lattice
import ../rules/wiring { Light }
import ./palette
import ./viewport { Viewport }

const young_radius: F32 = 5.5
const pruned_radius: F32 = 1.2
const pruning_seconds: F32 = 11

// `light` and `maturity` run from 0 to 1. The address only tints it.
pub data Arbor { at: Vec2, address: Vec2, light: F32, maturity: F32 }

spec fn connection_count(places: [Size?]) -> Int { places.count(landing => landing is not none) }

// An arbor sits on its landing place, with the mean light of all the fibers that are connected
// there, dark ones too.
spec fn Arbor.shows(self, place: Size, places: [Size?], shown: [Light]) -> Bool {
  total = wiring.carried(places, shown, place, shown.size)
  sharing = places.count(landing => landing == place)
  identical(@at, lattice.center(place)) and identical(@light, F32(total) / (F32(sharing) * 255))
}

pub fn arbors(growth: Growth, shown: [Light]) -> List<Arbor> {
  require shown.size == growth.fibers.size

  // There's one arbor for each connection, in the fibers' order, and no other.
  spec places = growth.wiring.places
  claim result.size == connection_count(places)
  claim every id, landing in places {
    if landing is some(place) {
      result[connection_count(places[..id])].shows(place, places, shown)
    }
  }

  // Light that falls only on unconnected fibers never shows.
  claim if growth.wiring.is_unlit(shown) {
    every arbor in result { arbor.light == 0 }
  }

  // Nor does light that falls only on dead cells.
  claim if (every id, cell in growth.eye.cells { shown[id] == 0 or not cell.is_alive }) {
    every arbor in result { arbor.light == 0 }
  }

  received = growth.wiring.transmit(shown)
  var all = List<Arbor>()
  for id, fiber in growth.fibers {
    invariant if growth.wiring.is_unlit(shown) {
      every arbor in all { arbor.light == 0 }
    }

    place = growth.wiring.places[id] else continue
    :landed(time) = fiber.stage else panic("a connected fiber has landed")
    prove growth.wiring.loads[place] > 0
    light = F32(received[place]) / (F32(growth.wiring.loads[place]) * 255)
    prove if received[place] == 0 { light == 0 }
    all.push(Arbor {
      at: lattice.center(place),
      address: fiber.address(),
      light,
      maturity: smoothstep(0, pruning_seconds, growth.time - time),
    })
  }

  all
}

fn Arbor.radius(self) -> F32 { mix(young_radius, pruned_radius, @maturity) }

// Adds up the arbors' light. The alpha channel says how thickly they cover each point.
pub fn gather(edit frame: Frame, all: gpu.Buffer<Arbor>, viewport: Viewport) -> Texture {
  frame.render_to_texture(640, 360, transparent, (edit pass) => {
    pass.camera = viewport.camera
    pass.draw_quads(
      all,
      :sum,
      arbor => Quad.square(arbor.at, arbor.radius()),
      (pixel, arbor) => {
        falloff = smoothstep(0.5, 0, (pixel.uv - 0.5).length())
        cover = falloff * smoothstep(0, 0.03, arbor.maturity) / arbor.radius().powi(2)
        (palette.lit(arbor.address) * arbor.light).opaque() * cover
      },
    )
  })
}

// The mean light of the arbors at a gathered pixel, which fades where they're sparse.
pub fn glow(gathered: Rgba) -> Rgb { gathered.rgb() * (0.85 / (gathered.a + 0.16)) }

// A dot on each landing place that has been taken.
pub fn draw_synapses(edit pass: RenderPass, all: gpu.Buffer<Arbor>) {
  pass.draw_quads(
    all,
    :add,
    arbor => Quad.square(arbor.at, 0.36),
    (pixel, arbor) => {
      color = palette.lit(arbor.address) * (0.01 + arbor.light * arbor.maturity * 0.22)
      color.with_alpha(smoothstep(0.5, 0.15, (pixel.uv - 0.5).length()))
    },
  )
}
