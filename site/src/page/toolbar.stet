// The controls along the bottom of the window.
import icons { Icon }
import ../rules/timetable { Traffic }
import ./focus
import ./viewport
import ./world

pub view Toolbar() {
  <footer>
    <div class="bar">
      <button class="ghost" on.click={focus.start_journey()}>
        <Icon name={icons.route}/>"Journey"
      </button>
      <button class="ghost" on.click={focus.peel_the_thickest()}>
        <Icon name={icons.luggage}/>"Peel"
      </button>
    </div>
    <div class="bar"><Clock/></div>
  </footer>
}

view Clock() {
  <select aria-label="Traffic" value={world.traffic} on.change={world.set_traffic(value)}>
    for choice in Traffic.all { <option value={choice.name}>{choice.label}</option> }
  </select>
  <IconButton
    label="Pause"
    icon={icons.pause}
    aria-pressed={world.pace == :paused}
    on.click={world.toggle(:paused)}
  />
  <IconButton
    label="Fast forward"
    icon={icons.fast_forward}
    aria-pressed={world.pace == :fast}
    on.click={world.toggle(:fast)}
  />
  <IconButton
    label="See the whole airport"
    icon={icons.maximize}
    on.click={viewport.show_everything()}
  />
}

view IconButton(label: Str, icon: icons.Drawing, ...button) {
  <button class="ghost icon" aria-label={label} data-tip={label} ...><Icon name={icon}/></button>
}
