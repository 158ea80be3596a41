// A suitcase's layers, from the top one down to the first.
import ../rules/names
import ../rules/terminal
import ../rules/trip { Trip }
import ./sticker_icon { StickerIcon }

pub view TripPanel(trip: Trip) {
  gate = terminal.gates[trip.request.gate]

  <hgroup>
    <h2>"Desk {terminal.desks[trip.request.desk].name} to {gate.city}"</h2>
    <p>
      "Suitcase {trip.number.with_commas()} has {trip.layers.size.with_noun("layer", "layers")}, and "
      if trip.is_delivered { "has been delivered." } else { "{trip.ahead.size} to come." }
    </p>
  </hgroup>
  <Stack trip={trip}/>
  <ol reversed>
    for layer in reverse 0..trip.layers.size {
      sticker = trip.layers[layer]
      <li style.animation-delay="{trip.lifts_at(layer) else 0.0}s">
        <StickerIcon color={sticker.color}/>
        <span>"{sticker.color.name}, going {names.heading_of(sticker.belt).name}"</span>
        <small>{names.of_place(sticker.belt.from)}</small>
      </li>
    }
  </ol>
}

// The suitcase from close up. Its stickers come off in time with those in the picture.
view Stack(trip: Trip) {
  <div class="suitcase" aria-hidden="true">
    for layer, sticker in trip.layers key layer {
      turn = F64(layer) * 2.4
      spread = 0.45 + F64(layer * 7 % 5) * 0.14
      <div
        class="layer"
        class.peeled={layer < trip.peeled}
        style.left="{50.0 + turn.cos() * spread * 32.0}%"
        style.top="{50.0 + turn.sin() * spread * 24.0}%"
        style.rotate="{layer * 37 % 50 - 25}deg"
        style.animation-delay="{trip.lifts_at(layer) else 0.0}s, {trip.peel_seconds() + 0.6 + F64(layer) * 0.05}s"
      >
        <StickerIcon color={sticker.color}/>
      </div>
    }
  </div>
}
