// The buttons under the board. The lamp has Set aside too.
import icons { Icon }
import ./play

pub view Controls() {
  live is_empty_handed = play.held is none

  <div class="controls">
    <button
      class="icon"
      aria-label="Turn left"
      data-tip="Turn left"
      data-tip-keys="←"
      disabled={@is_empty_handed}
      on.click={play.make(:turn(-1))}
    >
      <Icon name={icons.rotate_ccw}/>
    </button>
    <button
      class="icon"
      aria-label="Turn right"
      data-tip="Turn right"
      data-tip-keys="→"
      disabled={@is_empty_handed}
      on.click={play.make(:turn(1))}
    >
      <Icon name={icons.rotate_cw}/>
    </button>
    <button disabled={@is_empty_handed} on.click={play.make(:flip)}>
      <Icon name={icons.flip_horizontal_2}/>"Flip"
    </button>
    <button class="two-words" disabled={@is_empty_handed} on.click={play.make(:put_back)}>
      if play.is_held_stacked { "Take off" } else { "Put back" }
    </button>
    <SetAside/>
    <button class="primary" disabled={@is_empty_handed} on.click={play.make(:lay_down)}>
      if play.is_held_stacked { "Done" } else { "Stack it" }
    </button>
  </div>
}

pub view SetAside() {
  <button
    class="two-words"
    disabled={not play.can_make(:set_aside)}
    on.click={play.make(:set_aside)}
  >
    "Set aside"
  </button>
}
