// The page's title, and the choice of floor.
import icons { Icon }
import ./buttons { IconButton }
import ./courtyard { Plot }
import ./game
import ./journal { Journal }
import ./keys
import ./moves
import ./roots { Tree }

table relief_of(tree: Tree) -> Str {
  :fig     => "bold"
  :olive   => "subtle"
  :cypress => "faint"
}

pub view Masthead() {
  var shows_journal = false
  live plot = game.yard.plot

  <header>
    <h1>"Roots Beneath the Mosaic"</h1>
    <div class="floor-name">
      <p>"Floor {@plot.number} · {@plot.scene().title}"</p>
      <IconButton label="Skip this floor" on.click={moves.go_on()}>
        <Icon name={icons.skip_forward}/>
      </IconButton>
      <IconButton label="Notebook" on.click={@shows_journal = true}>
        <Icon name={icons.book_open}/>
      </IconButton>
      <IconButton label="How to play" on.click={keys.show_help()}>
        <Icon name={icons.info}/>
      </IconButton>
    </div>
    <div class="segmented trees" role="group" aria-label="Tree">
      for tree in Tree.all {
        <button aria-pressed={@plot.tree == tree} on.click={moves.go_to(Plot { ..@plot, tree })}>
          "{tree.label} " <small>{relief_of(tree)}</small>
        </button>
      }
    </div>
  </header>
  if @shows_journal { <Journal on.close={@shows_journal = false}/> }
}
