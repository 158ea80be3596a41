// A place on the grid that the arrows move, for someone who has no pointer.
import ../picture/camera { extent }
import ../picture/shapes { nearest_place, position }
import ../rules/grid { Place, place }
import ./viewport
import ./world

pub var at: Place? = none

pub fn show() {
  move_to(nearest_place(viewport.eye.center.max(extent * -1).min(extent)))
}

pub fn hide() {
  if @at.take() is not none { world.touch() }
}

// Returns false if the key isn't for the cursor.
pub fn follow(key: Str) -> Bool {
  move_to(moved(@at else return false, key) else return false)
  true
}

fn move_to(next: Place) {
  @at = next
  viewport.show_if_hidden(places: [next])
  world.touch()
}

// No place is straight above another, so up and down lean east and west by turns.
fn moved(from: Place, key: Str) -> Place? {
  lean = from.row.floor_mod(2)
  to = from.plus(match key {
    "ArrowLeft" => place(-1, 0)
    "ArrowRight" => place(1, 0)
    "ArrowUp" => place(1 - lean, -1)
    "ArrowDown" => place(-lean, 1)
    else => return none
  })

  offset = position(to).abs()
  if offset.x <= extent.x and offset.y <= extent.y { to } else { from }
}

test "the arrows reach every point of the grid, and none beyond it" {
  var reached: List<Place> = [place(0, 0)], k = 0
  while k < reached.size {
    for key in ["ArrowLeft", "ArrowRight", "ArrowUp", "ArrowDown"] {
      next = moved(reached[k], key) else panic("an arrow did nothing")
      if not reached.has(next) { reached.push(next) }
    }

    k += 1
  }

  // There are 39 rows, which have 58 and 59 points by turns.
  expect reached.size == 20 * 58 + 19 * 59
}

expect moved(place(3, -2), "ArrowUp") == place(4, -3)
expect moved(place(4, -3), "ArrowDown") == place(3, -2)
