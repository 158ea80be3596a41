// The one airport that the page shows, and its clock. It outlives the GPU, which a browser may
// take.
import widgets/toasts
import ../rules/airport { Airport, Answer, Journey, Report, Request }
import ../rules/grid { Belt }
import ../rules/names
import ../rules/sorter { Suitcase }
import ../rules/spacing { tick_seconds }
import ../rules/tables { Color, Sticker }
import ../rules/timetable { Timetable, Traffic }

pub table Pace | speed: F64 {
  paused       | 0.0
  normal       | 1.0
  fast         | 3.0
}

pub var pace = Pace.normal
var schedule = Timetable(1)
pub live traffic = @schedule.traffic
pub var current: Airport = Airport()

// This counts the changes to what's shown, so that the picture knows when it's out of date.
pub var revision = 0

// How much of the present tick has gone.
pub var fraction = 0.0

task open {
  change((edit it) => { it = @schedule.open_airport() })
}

pub fn toggle(wanted: Pace) {
  @pace = if @pace == wanted { :normal } else { wanted }
}

pub fn set_traffic(wanted: Traffic) { @schedule.traffic = wanted }

// Every change to the airport comes through here. That keeps the picture up to date, and announces
// the journeys that have started, which are all that stop waiting unless one is `cancelled`.
fn change<T>(step: fn(edit Airport) -> T, cancelled: Int? = none) -> T {
  touch()
  were_waiting = @current.waiting.filter((number, _) => number != cancelled)
  outcome = step(edit @current)
  announce_starts(were_waiting)
  outcome
}

pub fn request(wanted: Request) -> Answer { change((edit it) => it.request(wanted)).answer }

pub fn cancel(journey: Int) { change((edit it) => it.cancel(journey), cancelled: journey) }

pub fn lay(belts: [Belt]) -> Report { change((edit it) => it.lay(belts)) }

pub fn erase(belts: [Belt]) -> Report { change((edit it) => it.erase(belts)) }

pub fn repaint(line: Sticker, color: Color) {
  (was, wanted) = (line.color.name, color.name)
  toasts.show(match change((edit it) => it.repaint(line, color)) {
    :done => "The line now reads {wanted}, and {was} is free on its belt."
    :worn_by_a_suitcase =>
      "Not repainted. A suitcase on that belt still needs {was}, so try again once it has passed."
    :color_taken => "Not repainted. Another line has just taken {wanted}."
    :no_such_line => "Not repainted. That line has gone."
  })
}

fn announce_starts(were_waiting: Map<Int, Journey>) {
  match were_waiting.filter((number, _) => not @current.waiting.has(number)).values() {
    [] => {}
    [only] => toasts.show("Desk {names.of_journey(only.request)} has started.", duration: 3s)
    several => toasts.show("{several.size} waiting journeys have started.", duration: 3s)
  }
}

// Says that the picture is out of date.
pub fn touch() { @revision += 1 }

pub fn pass_time(seconds: F64) { @fraction += seconds * @pace.speed / tick_seconds }

// Runs a tick if one is due, and returns the suitcases that it delivered.
pub fn tick() -> Map<Int, Suitcase>? {
  if @fraction < 1.0 { return none }
  @fraction -= 1.0
  change((edit it) => {
    @schedule.step(edit it)
    it.tick()
  })
}
