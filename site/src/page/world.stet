// The one airport that the page shows, and its clock. It outlives the GPU, which a browser may
// take.
import widgets/toasts
import ../rules/airport { Airport, Answer, Journey, Report, Request }
import ../rules/grid { Belt }
import ../rules/names
import ../rules/sorter { Suitcase }
import ../rules/spacing { tick_seconds }
import ../rules/tables { Color, Sticker }
import ../rules/timetable { Timetable, Traffic }

pub table Pace | speed: F64 {
  paused       | 0.0
  normal       | 1.0
  fast         | 3.0
}

pub var pace = Pace.normal
var schedule = Timetable(1)
pub live traffic = @schedule.traffic
pub var current: Airport = Airport()

// This counts the changes to what's shown, so that the picture knows when it's out of date.
pub var revision = 0

// How much of the present tick has gone.
pub var fraction = 0.0

task open {
  @current = @schedule.open_airport()
  touch()
}

pub fn toggle(wanted: Pace) {
  @pace = if @pace == wanted { :normal } else { wanted }
}

pub fn set_traffic(wanted: Traffic) { @schedule.traffic = wanted }

pub fn request(wanted: Request) -> Answer { @current.request(wanted).answer }

pub fn cancel(journey: Int) {
  touch()
  others = @current.waiting.filter((number, _) => number != journey)
  @current.cancel(journey)
  announce_starts(others)
}

pub fn lay(belts: [Belt]) -> Report {
  touch()
  were_waiting = copy @current.waiting
  report = @current.lay(belts)
  announce_starts(were_waiting)
  report
}

pub fn erase(belts: [Belt]) -> Report {
  touch()
  were_waiting = copy @current.waiting
  report = @current.erase(belts)
  announce_starts(were_waiting)
  report
}

pub fn repaint(line: Sticker, color: Color) {
  touch()
  (was, wanted) = (line.color.name, color.name)
  toasts.show(match @current.repaint(line, color) {
    :done => "The line now reads {wanted}, and {was} is free on its belt."
    :worn_by_a_suitcase =>
      "Not repainted. A suitcase on that belt still needs {was}, so try again once it has passed."
    :color_taken => "Not repainted. Another line has just taken {wanted}."
    :no_such_line => "Not repainted. That line has gone."
  })
}

fn announce_starts(were_waiting: Map<Int, Journey>) {
  match were_waiting.filter((number, _) => not @current.waiting.has(number)).values() {
    [] => {}
    [only] => toasts.show("Desk {names.of_journey(only.request)} has started.", duration: 3s)
    several => toasts.show("{several.size} waiting journeys have started.", duration: 3s)
  }
}

// Says that the picture is out of date.
pub fn touch() { @revision += 1 }

pub fn pass_time(seconds: F64) { @fraction += seconds * @pace.speed / tick_seconds }

// Runs a tick if one is due, and returns the suitcases that it delivered.
pub fn tick() -> Map<Int, Suitcase>? {
  if @fraction < 1.0 { return none }
  @fraction -= 1.0
  touch()
  were_waiting = copy @current.waiting
  @schedule.step(edit @current)
  delivered = @current.tick()
  announce_starts(were_waiting)
  delivered
}
