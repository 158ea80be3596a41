// The canvas. It moves the airport on and draws it at each frame, and hears the pointer.
import browser
import gpu
import graphics
import extra/gestures
import ../picture/scene { Props, Scene }
import ../picture/shapes { Lens }
import ./viewport
import ./world

var screen: HTMLCanvasElement? = none
var has_gpu: Bool? = none
var pointers = gestures.Pointers.new()

// A browser may take its GPU away, as after a long sleep, and then have none for a while.
task find_gpu {
  loop {
    @has_gpu = await gpu.start()
    if @has_gpu == true {
      await gpu.lost()
      @has_gpu = none
    }

    await sleep(2s)
  }
}

task play {
  run while @has_gpu == true and @screen is some(canvas)

  props = Props()
  var picture = Scene(world.current), revision = world.revision
  var last_frame = await Window.next_frame()
  loop {
    now = await Window.next_frame()

    // A hidden tab gets no frames, so the gap is limited.
    seconds = min(now - last_frame, 250.0) / 1000.0
    last_frame = now
    world.advance(seconds)
    if revision != world.revision { (picture, revision) = (Scene(world.current), world.revision) }

    graphics.resize_to_display(canvas)
    viewport.step(canvas.client_width, canvas.client_height, seconds)
    picture.draw(canvas, props, lens_for(canvas, now))
  }
}

fn lens_for(canvas: HTMLCanvasElement, now: F64) -> Lens {
  camera = viewport.eye.view()
  Lens {
    camera,
    pixel: camera.size.y / F32(max(canvas.height, 1)),
    fraction: F32(world.fraction),
    // An F32 has too few digits to count the hours.
    seconds: F32(now / 1000.0 % 600.0),
  }
}

pub view Stage() {
  <canvas
    role="img"
    aria-label="An airport from above, with suitcases riding its belts to their gates."
    on.mount={@screen = element}
    on.pointerdown={@pointers.press(event)}
    on.pointermove={if @pointers.move(event) is some(motion) { viewport.follow(motion) }}
    on.pointerup={@pointers.lift(event)}
    on.pointercancel={@pointers.cancel(event)}
    on.wheel.prevent={viewport.follow(gestures.wheel(event, always_zooms: true))}
  ></canvas>
  if @has_gpu == false { <p class="no-gpu" role="alert">"This page needs WebGPU."</p> }
}
