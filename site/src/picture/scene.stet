// All that's drawn, from the floor up. A scene is built once for each tick, and the shaders move
// things on from there.
import browser
import gpu
import graphics { Frame, Mesh, RenderPass, Texture }
import shading { Vec2, black, srgb }
import ../rules/airport { Airport }
import ./aircraft { Aircraft }
import ./belts { Belts }
import ./floor
import ./lettering
import ./marks { Mark }
import ./peel { Tag }
import ./shapes { Lens }
import ./signs { Sign }
import ./sketch { Preview, Sketch }
import ./spotlight { Spotlight }
import ./suitcases { Case }
import ./threads { Thread }

const dusk = srgb(0x070b16)

// What's made once for each GPU.
pub type Props { ribbon: Mesh<Vec2>, words: Texture }

pub fn Props.new() -> Props {
  Props { ribbon: threads.ribbon(), words: lettering.write(signs.words()) }
}

// What's on and around the belts. The whole airport is one layer, and the spotlight is another.
type Layer {
  threads: gpu.Buffer<Thread>,
  marks: gpu.Buffer<Mark>,
  tags: gpu.Buffer<Tag>,
  cases: gpu.Buffer<Case>,
  signs: gpu.Buffer<Sign>,
}

fn Layer.whole(airport: Airport) -> Layer {
  Layer {
    threads: gpu.Buffer.of(threads.all(airport.sorter)),
    marks: gpu.Buffer.of(marks.overflows(airport)),
    tags: gpu.Buffer.of(List<Tag>()),
    cases: gpu.Buffer.of(airport.rides.map((number, _) => Case(airport, number))),
    signs: gpu.Buffer.of(signs.all(airport)),
  }
}

fn Layer.lit(airport: Airport, spotlight: Spotlight) -> Layer {
  lit_signs = signs.all(airport).filter(sign => spotlight.places.has(shapes.nearest_place(sign.at)))
  Layer {
    threads: gpu.Buffer.of(spotlight.threads),
    marks: gpu.Buffer.of(spotlight.marks),
    tags: gpu.Buffer.of(spotlight.tags),
    cases: gpu.Buffer.of(spotlight.suitcases.map(number => Case {
      ..Case(airport, number),
      full_size: spotlight.suitcase_size,
    })),
    signs: gpu.Buffer.of(lit_signs),
  }
}

fn Layer.draw(self, edit pass: RenderPass, props: Props, lens: Lens) {
  threads.draw(edit pass, props.ribbon, @threads, lens)
  marks.draw(edit pass, @marks, lens)
  peel.draw(edit pass, @tags, lens)
  suitcases.draw(edit pass, @cases, lens)
  signs.draw(edit pass, @signs, props.words, lens)
}

pub type Scene {
  belts: Belts,
  whole: Layer,
  fleet: gpu.Buffer<Aircraft>,
  lit: Layer,
  preview: Preview,
}

pub fn Scene.new(airport: Airport, spotlight: Spotlight, line: Sketch) -> Scene {
  Scene {
    belts: Belts(airport),
    whole: Layer.whole(airport),
    fleet: gpu.Buffer.of(aircraft.all(airport)),
    lit: Layer.lit(airport, spotlight),
    preview: Preview(airport, line),
  }
}

pub fn Scene.draw(self, canvas: HTMLCanvasElement, props: Props, lens: Lens) {
  Frame.new(canvas).render_to_screen(black, (edit pass) => {
    pass.camera = lens.camera
    pass.fill(pixel => floor.color_at(pixel.position_2d(), lens))
    if lens.shows_grid { sketch.draw_grid(edit pass, lens) }
    @belts.draw(edit pass, lens)
    @whole.draw(edit pass, props, lens)
    aircraft.draw(edit pass, @fleet, lens)
    if lens.dimming > 0 {
      pass.fill_with_alpha(:alpha, _ => dusk.with_alpha(lens.dimming))
    }

    @lit.draw(edit pass, props, lens)
    @preview.draw(edit pass, lens)
  })
}
