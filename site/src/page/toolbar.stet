// The controls along the bottom of the window.
import icons { Icon }
import ../rules/timetable { Traffic }
import ./commands { Action }
import ./cursor
import ./hand { Tool }
import ./subject
import ./world

pub view Toolbar() {
  <footer class.crowded={subject.current is not :everything}>
    <p class="hint">
      <span>
        {if cursor.at is none { hand.tool.hint } else { hand.hint_for_keys(hand.tool) }}
      </span>
    </p>
    <div class="bar"><Tools/></div>
    <div class="bar clock"><Clock/></div>
  </footer>
}

table icon_of(tool: Tool) -> icons.Drawing {
  :look  => icons.hand
  :draw  => icons.pencil
  :erase => icons.eraser
}

view Tools() {
  for tool in Tool.all {
    <Button
      label={tool.label}
      icon={icon_of(tool)}
      does={:pick_up(tool)}
      aria-pressed={hand.tool == tool}
    />
  }
  <span class="divider"></span>
  <Button label="Journey" icon={icons.route} does={:journey}/>
  <ListButton/>
  <Button label="Peel" icon={icons.luggage} does={:peel}/>
}

view ListButton() {
  live waiting = world.current.waiting.size

  <button class="ghost yours" on.click={commands.run(:journey_list)}>
    <Icon name={icons.list}/>
    <span class="long">"Your journeys"</span>
    <span class="short">"Yours"</span>
    if @waiting > 0 {
      <span class="count">"{@waiting}"<span class="sr-only">" waiting"</span></span>
    }
  </button>
}

view Clock() {
  <select aria-label="Traffic" value={world.traffic} on.change={world.set_traffic(value)}>
    for choice in Traffic.all { <option value={choice.name}>{choice.label}</option> }
  </select>
  <IconButton icon={icons.pause} does={:pause} aria-pressed={world.pace == :paused}/>
  <IconButton icon={icons.fast_forward} does={:hurry} aria-pressed={world.pace == :fast}/>
  <IconButton icon={icons.maximize} does={:everything}/>
  <IconButton icon={icons.info} does={:help}/>
}

view Button(label: Str, icon: icons.Drawing, does: Action, ...button) {
  <button class="ghost" on.click={commands.run(does)} ...><Icon name={icon}/>{label}</button>
}

view IconButton(icon: icons.Drawing, does: Action, ...button) {
  command = commands.all.first_where(command => command.id == does) else return
  <button
    class="ghost icon"
    aria-label={command.label}
    data-tip={command.label}
    data-tip-keys={command.keys}
    on.click={commands.run(does)}
    ...
  >
    <Icon name={icon}/>
  </button>
}
