// What the pointer or the keys' cursor does on the canvas, which depends on the tool that's in
// hand.
import shading { Vec2 }
import extra/gestures
import widgets/toasts
import ../picture/camera { extent }
import ../picture/shapes { nearest_place, position }
import ../picture/sketch { Sketch }
import ../rules/airport { Report }
import ../rules/grid { Belt, Place }
import ../rules/stroke { Stroke }
import ./cursor
import ./journey_form
import ./peeling
import ./subject
import ./taps
import ./viewport
import ./world

pub table Tool | label: Str | hint: Str {
  look         | "Look"     | "Tap a suitcase to peel it, a junction to read its table, or a desk to send some."
  draw         | "Draw"     | "Drag to lay belts the way that you move. Drag against one to turn it round."
  erase        | "Erase"    | "Drag along belts to close them. Each goes once its last suitcase has passed."
}

pub table hint_for_keys(held: Tool) -> Str {
  :look  => "The arrows move the cursor. C picks what's there, P peels the nearest suitcase, and Esc stops."
  :draw  => "The arrows move the cursor. C starts a line of belts, C again lays it, and Esc stops."
  :erase => "The arrows move the cursor. C starts a line, C again closes its belts, and Esc stops."
}

pub var tool = Tool.look
var pointers = gestures.Pointers.new()
var line: Stroke? = none

// A suitcase is chosen as the pointer goes down, since it will have moved on when that comes up.
var touched: Int? = none

pub fn pick_up(wanted: Tool) {
  @tool = wanted
  drop_line()
}

pub fn sketch() -> Sketch {
  tip = if @line is some(drawn) { some(drawn.end()) } else { cursor.at }
  Sketch { belts: @line?.belts() else [], tip, is_erasing: @tool == :erase }
}

fn point_of(event: PointerEvent) -> Vec2 { viewport.eye.point_under(event.x, event.y) }

fn on_the_grid(event: PointerEvent) -> Vec2 { point_of(event).max(extent * -1).min(extent) }

// With any tool, a second finger or another button moves the view.
pub fn press(event: PointerEvent) {
  @pointers.press(event)
  cursor.hide()
  @touched = taps.suitcase_near(point_of(event))
  drop_line()
  if @tool != :look and event.button == 0 and @pointers.count() == 1 {
    viewport.hold_still()
    @line = Stroke(nearest_place(on_the_grid(event)))
  }
}

pub fn move(event: PointerEvent) {
  motion = @pointers.move(event) else return
  if edit @line is some(drawn) {
    at = place_reached(on_the_grid(event), drawn.end())
    if at == drawn.end() { return }
    drawn.reach(at)
    world.touch()
  } else {
    viewport.follow(motion)
  }
}

// The line waits until the pointer is close to a place, or it would stray between two rows. But it
// never falls far behind.
fn place_reached(point: Vec2, end: Place) -> Place {
  nearest = nearest_place(point)
  is_close = (position(nearest) - point).length() < 0.42
  if is_close or (position(end) - point).length() > 1.3 { nearest } else { end }
}

pub fn lift(event: PointerEvent) {
  was_tap = @pointers.lift(event)
  belts = @line?.belts() else []
  drop_line()
  match @tool {
    :look => if was_tap { inspect(point_of(event)) }
    :erase if was_tap and event.button == 0 => build([shapes.nearest_line(point_of(event))])
    :draw | :erase => build(belts)
  }
}

pub fn cancel(event: PointerEvent) {
  @pointers.cancel(event)
  drop_line()
}

// The first press shows the cursor, and later ones do there what the pointer would.
pub fn press_cursor() {
  at = cursor.at else return cursor.show()
  if @tool == :look { return choose(at) }
  world.touch()
  if @line.take() is some(drawn) { build(drawn.belts()) } else { @line = Stroke(at) }
}

// The line runs straight to the cursor, since four arrows can't trace six directions. Returns false
// if the key isn't for the cursor.
pub fn move_cursor(key: Str) -> Bool {
  if not cursor.follow(key) { return false }
  if edit @line is some(drawn) and cursor.at is some(at) {
    drawn = Stroke(drawn.places[0])
    drawn.reach(at)
  }

  true
}

fn build(belts: [Belt]) {
  if belts.is_empty() { return }
  is_erasing = @tool == :erase
  report = if is_erasing { world.erase(belts) } else { world.lay(belts) }
  announce(report, if is_erasing { "closed" } else { "laid" })
}

fn drop_line() {
  if @line.take() is not none { world.touch() }
}

fn inspect(at: Vec2) {
  if @touched is some(number) { peeling.start(number) } else { choose(nearest_place(at)) }
}

fn choose(at: Place) {
  match taps.target_at(at) {
    :desk(desk) => journey_form.choose_desk(desk)
    :gate(gate) => journey_form.choose_gate(gate)
    :junction => subject.enter(:junction(at))
    :floor => subject.clear()
  }
}

fn announce(report: Report, verb: Str) {
  var news = List<Text>()
  if report.changed > 0 {
    news.push("{report.changed.with_noun("belt", "belts")} {verb}.")
  }

  if report.skipped > 0 { news.push("A belt can't run into a desk or out of a gate.") }
  if report.moved() > 0 {
    news.push("{report.moved().with_noun("journey", "journeys")} moved.")
  }

  if report.cut_off() > 0 {
    news.push("{report.cut_off().with_noun("journey", "journeys")} cut off.")
  }

  if not news.is_empty() { toasts.show(news.join(" "), duration: 3s) }
}
