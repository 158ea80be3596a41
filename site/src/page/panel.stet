// The panel beside the picture, which describes whatever has been tapped.
import icons { Icon }
import ./journey_list { JourneyList }
import ./journey_panel { JourneyPanel }
import ./junction_panel { JunctionPanel }
import ./subject
import ./trip_panel { TripPanel }

pub view Panel() {
  if subject.current is not :everything {
    // The key keeps a journey's panel from opening as far down as the list was scrolled.
    <aside
      key={subject.current is :journey_list}
      id="details"
      class="panel"
      aria-label="Details"
      tabindex="-1"
    >
      <button class="ghost icon close" aria-label="Close" on.click={subject.clear()}>
        <Icon name={icons.x}/>
      </button>
      match subject.current {
        :everything => {}
        :suitcase(trip, _) => <TripPanel key={(trip.number, trip.peeled)} trip={trip}/>
        :junction(at) => <JunctionPanel at={at}/>
        :journey(choice) => <JourneyPanel choice={choice}/>
        :journey_list => <JourneyList/>
      }
    </aside>
  }
}
