// What the player has won, beside the cheese that they've put back.
import browser
import icons { Icon }
import widgets/toasts
import ./address
import ./play
import ./rosette { Ribbon }
import ./rules/game { Rosette, minutes_and_seconds }
import ./rules/level { Level }

pub view Prize(rosette: Rosette) {
  live level = play.label.level

  <section class="prize" aria-label="Your prize">
    <Ribbon rosette={rosette}/>
    <hgroup>
      <h2>"{rosette.title} in {minutes_and_seconds(play.current.played_ms)}"</h2>
      <p>{rosette.reason}</p>
    </hgroup>
    <div class="choices">
      if Level.all.get(Int(@level) + 1) is some(harder) {
        <button class="primary" on.click={address.start_or_resume(harder)}>
          "On to {harder.title}"
        </button>
      }
      <button on.click={address.start_new(@level)}>"Another {@level.title}"</button>
      <button on.click={await copy_link()}>
        <Icon name={icons.link}/>"Copy a link to this one"
      </button>
    </div>
  </section>
}

fn copy_link() {
  if await Clipboard.write(window.location.href) {
    toasts.show("Copied. Whoever opens it gets this same cheese, in slices.", kind: :success)
  } else {
    toasts.show("This browser wouldn't copy it. The link is in the address bar.", kind: :error)
  }
}
