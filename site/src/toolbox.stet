// What stands beside the floor while the player is tracing.
import icons { Icon }
import ./buttons { IconButton }
import ./game
import ./hand
import ./kneeling { Kneeling }
import ./lamp
import ./moves
import ./tools { Tool }

table advice(tool: Tool) -> Str {
  :lamp   => "Drag the lamp around. A root shows best when the light falls across it, from a few tiles away."
  :chalk  => "Draw along the crest of each root. You can still pick the lamp up and move it."
  :sponge => "Rub out any chalk that you no longer believe in."
}

pub view Toolbox() {
  <Kneeling>
    <p class="lede">
      "The {game.yard.plot.tree.name} at the edge of this floor has pushed its roots under the sea. "
      "Find them by lamplight, and chalk where they run."
    </p>
  </Kneeling>
  <div class="tools" role="group" aria-label="Tools">
    for tool in Tool.all {
      <button aria-pressed={tools.in_hand == tool} on.click={hand.choose(tool)}>
        match tool {
          :lamp => <Icon name={icons.flame}/>
          :chalk => <Icon name={icons.pencil_line}/>
          :sponge => <Icon name={icons.eraser}/>
        }
        {tool.label}
      </button>
    }
  </div>
  <p class="advice">{advice(tools.in_hand)}</p>
  <lamp.HeightSlider/>
  <ChalkCount/>
  <Signs/>
  <div class="onward">
    <button class="primary" on.click={moves.lift_tiles()}>"Lift the tiles"</button>
  </div>
}

view ChalkCount() {
  <div class="chalk-count">
    <p role="status">"{game.chalk.size.with_noun("tile", "tiles")} chalked"</p>
    <IconButton label="Undo" disabled={not game.can_undo} on.click={game.undo_stroke()}>
      <Icon name={icons.undo_2}/>
    </IconButton>
    <IconButton label="Redo" disabled={not game.can_redo} on.click={game.redo_stroke()}>
      <Icon name={icons.redo_2}/>
    </IconButton>
    <button class="ghost" disabled={game.chalk.is_empty()} on.click={game.wash()}>
      "Wash off"
    </button>
  </div>
}

view Signs() {
  <ul class="signs" aria-label="What to look for">
    <li><strong>"Glints"</strong>" on tiles that tilt toward the flame."</li>
    <li>
      <strong>"Shadows"</strong>" that swing round as the lamp passes. A dark stone stays put."
    </li>
    <li><strong>"Joints"</strong>" that have widened, or bent out of line."</li>
  </ul>
}
