// The keyboard's shortcuts.
import extra/gestures
import widgets/shortcuts { Command }
import ./cursor
import ./hand { Tool }
import ./journey_form
import ./peeling
import ./subject
import ./viewport
import ./world

pub type Action =
  | pick_up(Tool)
  | cursor
  | journey
  | journey_list
  | peel
  | put_away
  | pause
  | hurry
  | everything
  | help

pub const all: List<Command<Action>> = [
  Command { id: :pick_up(:look), label: "Look", keys: "l" },
  Command { id: :pick_up(:draw), label: "Draw belts", keys: "d" },
  Command { id: :pick_up(:erase), label: "Erase belts", keys: "e" },
  Command { id: :cursor, label: "Show a cursor, or use the tool there", keys: "c" },
  Command { id: :journey, label: "Request a journey", keys: "j" },
  Command { id: :journey_list, label: "List your journeys", keys: "y" },
  Command { id: :peel, label: "Peel the thickest suitcase, or the cursor's", keys: "p" },
  Command { id: :put_away, label: "Close the panel, and hide the cursor", keys: "escape" },
  Command { id: :pause, label: "Pause", keys: "k" },
  Command { id: :hurry, label: "Fast forward", keys: "f" },
  Command { id: :everything, label: "See the whole airport", keys: "0" },
  Command { id: :help, label: "How it works", keys: "?" },
]

pub var shows_help = false
var listener = shortcuts.Listener()

pub fn close_help() { @shows_help = false }

pub fn run(action: Action) {
  if action is :journey | :peel | :put_away { hand.pick_up(:look) }
  match action {
    :pick_up(tool) => hand.pick_up(tool)
    :cursor => hand.press_cursor()
    :journey => journey_form.start()
    :journey_list => subject.enter(:journey_list)
    :peel => if cursor.at is some(at) {
      peeling.start_on_the_nearest(at)
    } else {
      peeling.start_on_the_thickest()
    }
    :put_away => {
      subject.clear()
      cursor.hide()
    }
    :pause => world.toggle(:paused)
    :hurry => world.toggle(:fast)
    :everything => viewport.show_everything()
    :help => @shows_help = true
  }
}

pub fn press(event: KeyEvent) {
  if @listener.press(event, all) is some(action) { return run(action) }
  if event.in_text_field { return }
  is_plain = not (event.alt or event.ctrl or event.meta)
  if is_plain and hand.move_cursor(event.key) { return event.prevent_default() }

  // The picture fills the page, so a key is for it even while a button has the focus.
  (key, window) = (KeyEvent { ..event, target_is_self: true }, viewport.eye.window)
  viewport.follow(gestures.key(key, F64(window.x), F64(window.y)) else return)
}
