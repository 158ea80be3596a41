// All that's drawn, from the floor up. A scene is built once for each tick, and the shaders move
// things on from there.
import browser
import gpu
import graphics { Frame, Mesh, Texture }
import shading { Vec2, black }
import ../rules/airport { Airport }
import ./aircraft { Aircraft }
import ./belts { Belts }
import ./floor
import ./lettering
import ./marks { Mark }
import ./shapes { Lens }
import ./signs { Sign }
import ./suitcases { Case }
import ./threads { Thread }

// What's made once for each GPU.
pub type Props { ribbon: Mesh<Vec2>, words: Texture }

pub fn Props.new() -> Props {
  Props { ribbon: threads.ribbon(), words: lettering.write(signs.words()) }
}

pub type Scene {
  belts: Belts,
  threads: gpu.Buffer<Thread>,
  cases: gpu.Buffer<Case>,
  signs: gpu.Buffer<Sign>,
  overflows: gpu.Buffer<Mark>,
  fleet: gpu.Buffer<Aircraft>,
}

pub fn Scene.new(airport: Airport) -> Scene {
  Scene {
    belts: Belts(airport),
    threads: gpu.Buffer.of(threads.all(airport.sorter)),
    cases: gpu.Buffer.of(suitcases.all(airport)),
    signs: gpu.Buffer.of(signs.all(airport)),
    overflows: gpu.Buffer.of(marks.overflows(airport)),
    fleet: gpu.Buffer.of(aircraft.all(airport)),
  }
}

pub fn Scene.draw(self, canvas: HTMLCanvasElement, props: Props, lens: Lens) {
  Frame.new(canvas).render_to_screen(black, (edit pass) => {
    pass.camera = lens.camera
    pass.fill(pixel => floor.color_at(pixel.position_2d(), lens))
    @belts.draw(edit pass, lens)
    threads.draw(edit pass, props.ribbon, @threads, lens)
    marks.draw(edit pass, @overflows, lens)
    suitcases.draw(edit pass, @cases, lens)
    signs.draw(edit pass, @signs, props.words, lens)
    aircraft.draw(edit pass, @fleet, lens)
  })
}
