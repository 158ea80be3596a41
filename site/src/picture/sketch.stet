// What's shown while the viewer draws or erases: the points of the grid, and the line so far.
import gpu
import graphics { RenderPass }
import shading { Rgba, Vec2, srgb }
import ../rules/airport { Airport }
import ../rules/grid { Belt, Place }
import ./belts { Strip }
import ./camera { extent }
import ./marks { Mark }
import ./shapes { Lens }
import ./signs { alarm, lamplight }

const peg = srgb(0x9fb0d8)

pub data Sketch { belts: List<Belt>, tip: Place?, is_erasing: Bool }

pub type Preview { strips: gpu.Buffer<Strip>, marks: gpu.Buffer<Mark> }

pub fn Preview.new(current: Airport, sketch: Sketch) -> Preview {
  var strips = List<Strip>(), outlines = List<Mark>()
  for belt in sketch.belts {
    if not sketch.is_erasing {
      strips.push(Strip(belt, if airport.can_lay(belt) { lamplight } else { alarm }))
    } else if [belt, belt.reversed()].any(either => current.sorter.tables.belts.has(either)) {
      outlines.push(marks.around_belt(belt, alarm))
    }
  }

  if sketch.tip is some(tip) {
    outlines.push(Mark {
      ..marks.around_place(tip, if sketch.is_erasing { alarm } else { lamplight }),
      radius: 0.3,
    })
  }

  Preview { strips: gpu.Buffer.of(strips), marks: gpu.Buffer.of(outlines) }
}

pub fn Preview.draw(self, edit pass: RenderPass, lens: Lens) {
  belts.draw_strips(edit pass, @strips, 0, lens)
  marks.draw(edit pass, @marks, lens)
}

pub fn draw_grid(edit pass: RenderPass, lens: Lens) {
  pass.fill_with_alpha(:alpha, pixel => peg_at(pixel.position_2d(), lens))
}

fn peg_at(at: Vec2, lens: Lens) -> Rgba {
  point = shapes.nearest_grid_point(at)
  is_on_grid = (point.abs() - extent).max(Vec2.zero()).length() < 0.01
  peg.with_alpha(if is_on_grid { lens.cover((at - point).length() - 0.035) * 0.45 } else { 0 })
}
