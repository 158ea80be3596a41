// The one airport that the page shows, and its clock. It outlives the GPU, which a browser may
// take.
import ../rules/airport { Airport }
import ../rules/spacing { tick_seconds }
import ../rules/timetable { Timetable }

var schedule = Timetable(1)
pub var current: Airport = Airport()

// This counts the changes to the airport, so that the picture knows when it's out of date.
pub var revision = 0

// How much of the present tick has gone.
pub var fraction = 0.0

task open {
  @current = @schedule.open_airport()
  @revision += 1
}

pub fn advance(seconds: F64) {
  @fraction += seconds / tick_seconds
  while @fraction >= 1.0 {
    @fraction -= 1.0
    @schedule.step(edit @current)
    @current.tick()
    @revision += 1
  }
}
