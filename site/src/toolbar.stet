// The bar along the top of a game.
import icons { Icon }
import ./play

pub view Toolbar() {
  <header>
    <h1><a href="?"><Icon name={icons.chevron_left}/>"Put the Cheese Back"</a></h1>
    <p class="label">"{play.label.level.title} No. {play.label.batch}"</p>
    <div class="tools">
      <button disabled={play.arrangement.is_solved()} on.click={play.take_hint()}>
        <Icon name={icons.lightbulb}/>"Hint"
      </button>
      <button
        class="icon"
        aria-label="Undo"
        disabled={not play.history.can_undo()}
        on.click={play.step_back()}
      >
        <Icon name={icons.undo_2}/>
      </button>
      <button
        class="icon"
        aria-label="Redo"
        disabled={not play.history.can_redo()}
        on.click={play.step_forward()}
      >
        <Icon name={icons.redo_2}/>
      </button>
      <button class="icon" aria-label="New cheese" on.click={play.start_new(play.label.level)}>
        <Icon name={icons.dices}/>
      </button>
    </div>
  </header>
}
