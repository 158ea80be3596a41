// The controls along the bottom of the window.
import icons { Icon }
import ../rules/timetable { Traffic }
import ./focus
import ./hand { Tool }
import ./viewport
import ./world

pub view Toolbar() {
  <footer>
    <p class="hint"><span>{hand.tool.hint}</span></p>
    <div class="bar"><Tools/></div>
    <div class="bar"><Clock/></div>
  </footer>
}

table icon_of(tool: Tool) -> icons.Drawing {
  :look  => icons.hand
  :draw  => icons.pencil
  :erase => icons.eraser
}

view Tools() {
  for tool in Tool.all {
    <button class="ghost" aria-pressed={hand.tool == tool} on.click={hand.pick_up(tool)}>
      <Icon name={icon_of(tool)}/>{tool.label}
    </button>
  }
  <span class="divider"></span>
  <button
    class="ghost"
    on.click={
      hand.pick_up(:look)
      focus.start_journey()
    }
  >
    <Icon name={icons.route}/>"Journey"
  </button>
  <button
    class="ghost"
    on.click={
      hand.pick_up(:look)
      focus.peel_the_thickest()
    }
  >
    <Icon name={icons.luggage}/>"Peel"
  </button>
}

view Clock() {
  <select aria-label="Traffic" value={world.traffic} on.change={world.set_traffic(value)}>
    for choice in Traffic.all { <option value={choice.name}>{choice.label}</option> }
  </select>
  <IconButton
    label="Pause"
    icon={icons.pause}
    aria-pressed={world.pace == :paused}
    on.click={world.toggle(:paused)}
  />
  <IconButton
    label="Fast forward"
    icon={icons.fast_forward}
    aria-pressed={world.pace == :fast}
    on.click={world.toggle(:fast)}
  />
  <IconButton
    label="See the whole airport"
    icon={icons.maximize}
    on.click={viewport.show_everything()}
  />
}

view IconButton(label: Str, icon: icons.Drawing, ...button) {
  <button class="ghost icon" aria-label={label} data-tip={label} ...><Icon name={icon}/></button>
}
