// The page: it moves the world on, and draws it, in each frame.
import browser
import gpu
import graphics
import widgets/floating
import widgets/shortcuts
import widgets/tooltips
import ./brush
import ./controls
import ./draw/scene { Scene }
import ./draw/viewport { Viewport }
import ./labels
import ./panels
import ./rules/lab { Lab, Request }

// Requests and time reach the Lab only by `controls.drive`, which claims to keep the wiring.
claim never uses Lab.handle except [controls.drive]
claim never uses Lab.advance except [controls.drive]

// There's one framing of the world, the one that's drawn. Another could differ from it by rounding.
claim never uses Viewport.new except [Scene.new]

const undo_command = shortcuts.Command { id: Request.undo, label: "Undo", keys: "mod+z" }

var screen: HTMLCanvasElement? = none
var framing: Viewport? = none
var has_gpu: Bool? = none

// This stays set until there's a new Scene, since a hidden tab can lose one GPU and find another
// between two frames.
var is_scene_lost = false

// A browser may take its GPU away, as after a long sleep, and then have none for a while.
task find_gpu {
  loop {
    @has_gpu = await gpu.start()
    if @has_gpu == true {
      await gpu.lost()
      (@has_gpu, @is_scene_lost) = (none, true)
    }

    await sleep(2s)
  }
}

// The Lab outlasts the Scene, so nothing is lost if the GPU goes or the window changes size.
task play {
  run while @screen is some(canvas)

  var lab = Lab(), kept: Scene? = none
  var last_frame = await Window.next_frame()
  loop {
    now = await Window.next_frame()

    // A hidden tab gets no frames, so the gap is limited.
    seconds = F32(min(now - last_frame, 100.0) / 1000.0)
    last_frame = now
    if @has_gpu != true { continue }

    controls.drive(edit lab, seconds)
    graphics.resize_to_display(canvas)
    if @is_scene_lost or kept?.fits(canvas) != true {
      kept = Scene(canvas)
      (@framing, @is_scene_lost) = (kept?.viewport, false)
    }

    if edit kept is some(scene) { scene.draw(canvas, lab, brush.outline()) }
  }
}

view Page() {
  var listener = shortcuts.Listener()

  <main
    class="dark"
    on.keydown={if @listener.press(event, [undo_command]) is not none { brush.undo() }}
  >
    <panels.Heading/>
    <div class="stage">
      <canvas
        role="img"
        aria-label="Nerve fibers growing from an eye to a sheet of brain. Drag on the eye to doodle or operate, or on the sheet to alter it."
        aria-describedby="keys"
        tabindex="0"
        on.mount={@screen = element}
        on.pointerdown={if @framing is some(framing) { brush.press(event, framing) }}
        on.pointermove={if @framing is some(framing) { brush.move(event, framing) }}
        on.pointerup={brush.lift(event)}
        on.pointercancel={brush.lift(event)}
        on.pointerleave={brush.leave(event)}
        on.keydown={if @framing is some(framing) { brush.press_key(event, framing) }}
        on.keyup={if event.key == " " { brush.lift_key() }}
        on.blur={brush.lift_key()}
      ></canvas>
      <p id="keys">"Arrows move the brush, and faster with Shift. Hold Space to paint."</p>
      if @framing is some(framing) { <labels.Labels framing={framing}/> }
      if @has_gpu == false { <p role="alert">"This page needs WebGPU."</p> }
    </div>
    <panels.Toolbar is_upright={@framing?.is_upright == true}/>
    <tooltips.Tooltips placement={floating.Placement { side: :top, align: :center }}/>
  </main>
}
