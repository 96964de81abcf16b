// The bar along the top of a game.
import icons { Icon }
import ./address
import ./help { Help }
import ./play
import ./sound

pub view Toolbar() {
  var shows_help = false

  <header>
    <h1>
      <a href="?">
        <Icon name={icons.chevron_left}/><span class="words">"Put the Cheese Back"</span>
      </a>
    </h1>
    <p class="label">{play.label.title()}</p>
    <div class="tools">
      <button
        data-tip="Makes one join for you, but makes the prize bronze"
        data-tip-keys="H"
        disabled={play.arrangement.is_solved()}
        on.click={play.make(:hint)}
      >
        <Icon name={icons.lightbulb}/><span class="words">"Hint"</span>
      </button>
      <button
        class="icon"
        aria-label="Undo"
        data-tip="Undo"
        disabled={not play.can_make(:undo)}
        on.click={play.make(:undo)}
      >
        <Icon name={icons.undo_2}/>
      </button>
      <button
        class="icon"
        aria-label="Redo"
        data-tip="Redo"
        disabled={not play.can_make(:redo)}
        on.click={play.make(:redo)}
      >
        <Icon name={icons.redo_2}/>
      </button>
      <button
        class="icon"
        aria-label="New cheese"
        data-tip="New cheese"
        on.click={address.start_new(play.label.level)}
      >
        <Icon name={icons.dices}/>
      </button>
      <button
        class="icon"
        aria-label="Mute"
        data-tip="Mute"
        aria-pressed={sound.is_muted}
        on.click={sound.toggle()}
      >
        <Icon name={if sound.is_muted { icons.volume_x } else { icons.volume_2 }}/>
      </button>
      <button
        class="icon"
        aria-label="How to play"
        data-tip="How to play"
        on.click={@shows_help = true}
      >
        <Icon name={icons.circle_question_mark}/>
      </button>
    </div>
  </header>
  if @shows_help { <Help on.close={@shows_help = false}/> }
}
