// The title, and how the airport is doing.
import ../rules/tables { Color }
import ../rules/terminal
import ./sticker_icon { StickerIcon }
import ./world

pub view Heading() {
  live served = world.current.stands.count(stand => stand.expected > 0)

  <header>
    <div class="six" aria-hidden="true">
      for color in Color.all { <StickerIcon color={color}/> }
    </div>
    <h1>"Six Stickers for Every Suitcase"</h1>
    <dl>
      <div>
        <dt>"destinations now"</dt><dd>"{@served}"<small>"/{terminal.gates.size}"</small></dd>
      </div>
      <div class="minor">
        <dt>"on the belts"</dt><dd>"{world.current.sorter.suitcases.size}"</dd>
      </div>
      <div class="minor">
        <dt>"delivered"</dt><dd>{world.current.sorter.delivered.with_commas()}</dd>
      </div>
      <div class="rerouted"><dt>"rerouted"</dt><dd>{world.current.rerouted.with_commas()}</dd></div>
      <div class="refused"><dt>"refused"</dt><dd>{world.current.refused.with_commas()}</dd></div>
      <div><dt>"accepted lately"</dt><dd>"{world.current.percent_accepted()}%"</dd></div>
    </dl>
  </header>
}
