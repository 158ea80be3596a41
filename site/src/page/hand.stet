// What the pointer does on the canvas.
import extra/gestures
import ../picture/shapes
import ./focus
import ./viewport

var pointers = gestures.Pointers.new()

// A suitcase is chosen as the pointer goes down, since it will have moved on when that comes up.
var touched: Int? = none

pub fn press(event: PointerEvent) {
  @pointers.press(event)
  @touched = focus.suitcase_near(viewport.eye.point_under(event.x, event.y))
}

pub fn move(event: PointerEvent) {
  if @pointers.move(event) is some(motion) { viewport.follow(motion) }
}

pub fn lift(event: PointerEvent) {
  if not @pointers.lift(event) { return }
  if @touched is some(number) { return focus.peel(number) }
  focus.choose(shapes.nearest_place(viewport.eye.point_under(event.x, event.y)))
}

pub fn cancel(event: PointerEvent) { @pointers.cancel(event) }
