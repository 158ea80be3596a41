// The canvas. It moves the airport on and draws it at each frame, and hears the pointer.
import browser
import gpu
import graphics
import extra/gestures
import ../picture/scene { Props, Scene }
import ../picture/shapes { Lens }
import ./hand
import ./lighting
import ./peeling
import ./subject
import ./viewport
import ./world

var screen: HTMLCanvasElement? = none
var has_gpu: Bool? = none

// A browser may take its GPU away, as after a long sleep, and then have none for a while.
task find_gpu {
  loop {
    @has_gpu = await gpu.start()
    if @has_gpu == true {
      await gpu.lost()
      @has_gpu = none
    }

    await sleep(2s)
  }
}

task play {
  run while @has_gpu == true and @screen is some(canvas)

  props = Props()
  var picture = build_scene(), revision = world.revision
  var last_frame = await Window.next_frame()
  loop {
    now = await Window.next_frame()

    // A hidden tab gets no frames, so the gap is limited.
    seconds = min(now - last_frame, 250.0) / 1000.0
    last_frame = now
    advance(seconds)
    if revision != world.revision { (picture, revision) = (build_scene(), world.revision) }

    graphics.resize_to_display(canvas)
    viewport.step(canvas.client_width, canvas.client_height, seconds)
    picture.draw(canvas, props, lens_for(canvas))
  }
}

fn advance(seconds: F64) {
  world.pass_time(seconds * peeling.slowness())
  while world.tick() is some(delivered) { subject.catch_up(delivered) }
  subject.pass_time(seconds)
  lighting.step(seconds, is_building: hand.tool != :look)
}

fn build_scene() -> Scene { Scene(world.current, lighting.lit(), hand.sketch()) }

fn lens_for(canvas: HTMLCanvasElement) -> Lens {
  camera = viewport.eye.view()
  Lens {
    camera,
    pixel: camera.size.y / F32(max(canvas.height, 1)),
    fraction: F32(world.fraction),
    since_tap: F32(subject.seconds_since_tap),
    dimming: F32(lighting.dimming),
    shows_grid: hand.tool != :look,
  }
}

pub view Stage() {
  <canvas
    class="tool-{hand.tool.name}"
    role="img"
    aria-label="An airport from above, with suitcases riding its belts to their gates."
    on.mount={@screen = element}
    on.pointerdown={hand.press(event)}
    on.pointermove={hand.move(event)}
    on.pointerup={hand.lift(event)}
    on.pointercancel={hand.cancel(event)}
    on.contextmenu.prevent={}
    on.wheel.prevent={viewport.follow(gestures.wheel(event, always_zooms: true))}
  ></canvas>
  if @has_gpu == false { <p class="no-gpu" role="alert">"This page needs WebGPU."</p> }
}
