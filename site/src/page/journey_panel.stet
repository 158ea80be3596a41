// Asks for a journey, and tells how that went.
import widgets/combobox
import ../rules/airport { Answer }
import ../rules/choice { Choice }
import ../rules/logbook { Entry }
import ../rules/names
import ../rules/terminal
import ./journey_form
import ./sticker_icon { StickerIcon }
import ./world

pub view JourneyPanel(choice: Choice) {
  live journeys = choice.similar(world.current).size

  <hgroup>
    <h2>"Request a journey"</h2>
    <p>
      {prompt_for(choice.desk is not none, choice.gate is not none, choice.is_ready(), @journeys)}
    </p>
  </hgroup>
  <div class="ends" on.keydown.enter={if journey_form.confirm() { event.prevent_default() }}>
    <DeskField desk={choice.desk}/>
    <CityField city={choice.city()}/>
  </div>
  <div class="stack" role="status">
    if choice.is_ready() { <p>"Press Enter in either field to ask for it."</p> }
    if choice.asked is some(asked) { <Outcome journey={asked.journey}/> }
  </div>
}

table prompt_for(has_desk: Bool, has_gate: Bool, is_ready: Bool, journeys: Int) -> Str {
  false | false | _     | _ => "Tap a lettered desk, and then a gate."
  true  | false | _     | _ => "These are the desk's journeys so far. Tap a gate to add one."
  false | true  | _     | 0 => "No journey goes there now. Choose a desk to start one."
  false | true  | _     | 1 => "One journey goes there. Tap a desk to join it."
  false | true  | _     | _ => "These journeys share a color once the rest of their way is the same. Tap a desk to join them."
  true  | true  | true  | _ => "This one hasn't been asked for yet."
  true  | true  | false | _ => "Tap another gate to send more from the same desk."
}

// A browser reports a change at each desk that a key passes over, just as if it had been chosen.
// A key that opens the list isn't heard to come up, so whatever is done in there counts as keyed.
view DeskField(desk: Int?) {
  var is_keyed = false

  <select
    aria-label="Desk"
    value={desk else -1}
    on.keydown={@is_keyed = true}
    on.keyup={@is_keyed = false}
    on.pointerdown={@is_keyed = false}
    on.blur={@is_keyed = false}
    on.change={
      if @is_keyed { journey_form.pass_over_desk(value) } else { journey_form.choose_desk(value) }
    }
  >
    <option value="-1" disabled>"Desk…"</option>
    for number, option in terminal.desks key number {
      <option value={number}>"Desk {option.name}"</option>
    }
  </select>
}

view CityField(city: Str) {
  live matches = names.gates_matching(city)

  <combobox.Combobox
    aria-label="Destination"
    placeholder="City or code"
    text={city}
    options={@matches}
    mode={:auto_highlight}
    no_options="No flights go there."
    on.input={journey_form.type_city(value)}
    on.pick={journey_form.find_gate(value)}
  >
    view row(number) { {names.of_gate(number)} }
  </combobox.Combobox>
}

view Outcome(journey: Int) {
  live standing = logbook.standing(world.current, journey)

  if @standing.answer() is some(answer) { <Reason answer={answer}/> }
  match @standing {
    :turned_away(_) => {
      <p>"The waiting list is full, so this one won't start by itself."</p>
      <button on.click={journey_form.ask_again()}>"Ask again"</button>
    }
    :listed(entry) => <Progress entry={entry}/>
    :forgotten => <p class="muted">"The journey has finished, and is no longer in your list."</p>
  }
}

view Reason(answer: Answer) {
  full = answer.plan.full_belts().size.with_noun("belt", "belts")

  match answer.plan {
    :direct(_) => <p>
      <strong class="success">"Accepted. "</strong>"Every belt has a color for it."
    </p>
    :rerouted(_, _) => <p>
      <strong class="rerouted">"Rerouted. "</strong>
      "The way that it wanted would need a seventh color on {full}."
    </p>
    :no_color(_) => <p>
      <strong class="refused">"Refused. "</strong>
      "It would need a seventh color on {full}, and there's no way round. Draw one, or wait for a color to come free."
    </p>
    :unreachable => <p>
      <strong class="refused">"Refused. "</strong>"No belts lead there. Draw some."
    </p>
  }

  if answer.plan.route() is some(route) {
    <p>"Of its {route.size} stickers, {answer.shared} could be shared with other journeys."</p>
    <Stickers journey={answer.journey} planned={route.size}/>
  }
}

// `planned` is how many stickers the journey's route had when it was answered.
view Stickers(journey: Int, planned: Int) {
  stickers = world.current.sorter.stickers_of(journey)

  if stickers.is_empty() { return }
  if stickers.size < planned {
    <p>"It has since taken a shortcut, and needs {stickers.size}."</p>
  }
  <div class="stickers">
    for k, sticker in stickers key k {
      <StickerIcon color={sticker.color}/>
    }
  </div>
}

view Progress(entry: Entry) {
  <div class="state">
    <strong>"{entry.state.label}."</strong>
    if entry.state.can_cancel {
      <button class="small" on.click={world.cancel(entry.journey)}>"Cancel journey"</button>
    }
  </div>
  <p class="muted">
    match entry.state {
      :waiting_for_colors | :waiting_for_belts => "It will start by itself, once it has a way. "
      :arriving => "Its colors come free behind its last suitcase. "
      :sending | :delivered | :cancelled => {}
    }
    "{entry.sent} of your {entry.request.suitcases} white suitcases have left the desk, and "
    "{entry.arrived} arrived."
  </p>
}
