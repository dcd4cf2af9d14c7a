// Puts the whole picture together, in layers from back to front.
import browser
import gpu
import graphics { Extent, Frame, RenderPass, Texture }
import shading { smoothstep, transparent }
import ../rules/lab { Lab }
import ./backdrop
import ./eye
import ./film
import ./overlay { Ring }
import ./picture
import ./specks
import ./trails { Trails }
import ./viewport { Viewport }

// What's kept on the GPU between frames, for a canvas of one size. All of it can be made again
// from the Lab. `edition` is the Lab's, as of the last frame.
pub type Scene {
  width: Extent,
  height: Extent,
  pub readonly viewport: Viewport,
  backdrop: Texture,
  trails: Trails,
  edition: Int? = none,
}

pub fn Scene.new(canvas: HTMLCanvasElement) -> Scene {
  (width, height) = (Extent(canvas.width), Extent(canvas.height))
  (long, short) = (max(width, height), min(width, height))
  Scene {
    width,
    height,
    viewport: Viewport(F32(width), F32(height)),
    backdrop: graphics.create_writable_texture(long, short),
    trails: Trails(long, short),
  }
}

pub fn Scene.fits(self, canvas: HTMLCanvasElement) -> Bool {
  @width == canvas.width and @height == canvas.height
}

pub fn Scene.draw(edit self, canvas: HTMLCanvasElement, lab: Lab, brush: Ring?) {
  // The picture is made from the Lab's own nerve, and from the light that's on its eye.
  claim before picture.arbors(nerve, light) {
    identical(lab.specimen.growth, some(nerve))
      and light == lab.sight.light(lab.specimen.eye, F32(lab.time), old @viewport.is_upright)
  }

  @catch_up(lab)
  shown = lab.sight.light(lab.specimen.eye, F32(lab.time), @viewport.is_upright)
  arbors = gpu.Buffer.of(
    if lab.specimen.growth is some(growth) { picture.arbors(growth, shown) } else { [] }
  )

  var frame = Frame.new(canvas)
  received = picture.gather(edit frame, arbors, @viewport)
  light = frame.render_to_texture(@backdrop.width, @backdrop.height, transparent, (edit pass) => {
    pass.camera = @viewport.camera
    @draw_layers(edit pass, received, arbors.size)
    picture.draw_synapses(edit pass, arbors)
    if lab.specimen.growth is some(growth) {
      specks.draw(edit pass, specks.all(growth, shown, lab.specimen.progress))
    }

    eye.draw(edit pass, lab.specimen.eye, shown)
    if brush is some(ring) { @draw_brush(edit pass, lab, ring) }
  })

  film.develop(frame, light, @viewport)
}

fn Scene.catch_up(edit self, lab: Lab) {
  if @edition != lab.edition {
    @edition = lab.edition
    @trails.clear()
    @backdrop.redraw(none, (edit pass) => {
      pass.camera = @viewport.camera
      backdrop.draw(edit pass, lab.specimen.tissue, @viewport.pixel)
    })
  }

  if lab.specimen.growth is some(growth) { @trails.catch_up(growth.fibers, @viewport) }
}

// As more of the fibers connect, their trails dim on the sheet, so that the picture stands out.
fn Scene.draw_layers(self, edit pass: RenderPass, received: Texture, connected: Size) {
  (behind, strands) = (@backdrop, @trails.texture)
  dimming = smoothstep(0, 1200, F32(connected)) * 0.65
  pass.fill(pixel => {
    (base, fibers) = (behind.sample(pixel.uv), strands.sample(pixel.uv))
    beneath = base.rgb() * (1 - fibers.a) + fibers.rgb() * 0.7
    beneath * (1 - dimming * base.a)
      + picture.glow(received.sample(pixel.uv)) * smoothstep(0, 0.05, base.a)
  })
}

fn Scene.draw_brush(self, edit pass: RenderPass, lab: Lab, brush: Ring) {
  if lab.specimen.growth is some(growth) {
    overlay.draw_traced(edit pass, growth.fibers, brush.at, @viewport.pixel)
  }

  overlay.draw_rings(edit pass, [brush], @viewport.pixel)
}
