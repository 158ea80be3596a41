// The tables, drawn as they're used. Each color has its own lane on every belt, and a thread runs
// there while it means something. In the junction, the thread crosses to its exit and its new
// color.
import gpu
import graphics { Mesh, PipelineOptions, RenderPass }
import shading { Rgba, Vec2, Vertex, abs, fract, smoothstep, vec2 }
import ../rules/sorter { Sorter }
import ../rules/tables { Sticker }
import ./belts { junction_radius }
import ./inks { ink }
import ./shapes { Lens, position }

const lane_width: F32 = 0.047

// It runs straight from `start` to `entry`, and then curves through the junction to `exit`.
pub data Thread {
  start: Vec2,
  entry: Vec2,
  exit: Vec2,
  heading: Vec2,
  next_heading: Vec2,
  color: u32,
  next_color: u32,
  is_dashed: Bool = false,
  strength: F32 = 0.36,
  half_width: F32 = 0.014,
}

fn heading_of(sticker: Sticker) -> Vec2 { position(sticker.belt.to) - position(sticker.belt.from) }

// The point that's `along` a sticker's belt, in its color's lane.
pub fn in_lane(sticker: Sticker, along: F32) -> Vec2 {
  across = (F32(Int(sticker.color)) - 2.5) * lane_width
  position(sticker.belt.from) + vec2(along, across).rotate(heading_of(sticker))
}

pub fn Thread.new(sticker: Sticker, next: Sticker?) -> Thread {
  onward = next else sticker
  Thread {
    start: in_lane(sticker, junction_radius),
    entry: in_lane(sticker, 1 - junction_radius),
    exit: in_lane(onward, if next is none { 1 } else { junction_radius }),
    heading: heading_of(sticker),
    next_heading: heading_of(onward),
    color: inks.number_of(sticker.color),
    next_color: inks.number_of(onward.color),
  }
}

// A thread is dashed if it has no journey any more, and is only kept for suitcases on the way.
pub fn all(sorter: Sorter) -> List<Thread> {
  in_service = sorter.stickers_in_service()
  sorter.tables.meanings.map((sticker, meaning) => Thread {
    ..Thread(sticker, meaning.next),
    is_dashed: not in_service.has(sticker),
  })
}

// ## Drawing

const curve_segments = 8

// A ribbon's vertex has x from -1 at the start through 0 at the entry to 1 at the exit, and y from
// -1 to 1 across it.
pub fn ribbon() -> Mesh<Vec2> {
  var vertices: List<Vec2> = [vec2(-1, -1), vec2(-1, 1)], indices = List<u32>()
  for k in 0..=curve_segments {
    along = F32(k) / curve_segments
    vertices.extend([vec2(along, -1), vec2(along, 1)])
    for corner in [0, 1, 2, 2, 1, 3] { indices.push(u32(2 * k + corner)) }
  }

  Mesh { vertices: gpu.Buffer.of(vertices), indices: gpu.Buffer.of(indices) }
}

pub fn draw(edit pass: RenderPass, mesh: Mesh<Vec2>, threads: gpu.Buffer<Thread>, lens: Lens) {
  pass.draw_triangles(
    mesh,
    threads,
    PipelineOptions { blend: :alpha, depth: :ignore, cull: :neither, smooth_edges: false },
    (vertex, thread) => thread.corner(vertex, lens),
    (pixel, thread) => thread.color_at(pixel.uv, lens),
  )
}

fn Thread.corner(self, vertex: Vec2, lens: Lens) -> Vertex {
  t = max(vertex.x, 0)
  pull = (@exit - @entry).length() * 0.4
  (first, second) = (@entry + @heading * pull, @exit - @next_heading * pull)

  // This is a cubic curve, by de Casteljau's method, whose last two points also give its tangent.
  between = first.mix(second, t)
  (behind, ahead) = (@entry.mix(first, t).mix(between, t), between.mix(second.mix(@exit, t), t))
  center = if vertex.x < 0 { @start } else { behind.mix(ahead, t) }
  across = vertex.y * (@half_width + lens.pixel)
  at = center + (ahead - behind).normalize_or_zero().perpendicular() * across
  Vertex { clip_position: lens.camera.project(at), uv: vec2(vertex.x, across) }
}

fn Thread.color_at(self, at: Vec2, lens: Lens) -> Rgba {
  color = ink(@color).mix(ink(@next_color), smoothstep(0.4, 0.6, at.x))
  dashes = if @is_dashed { smoothstep(0.2, 0.3, abs(fract(at.x * 4) - 0.5)) } else { 1 }
  (color * @strength).with_alpha(lens.cover(abs(at.y) - @half_width) * dashes)
}
