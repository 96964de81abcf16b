import site
import widgets/toasts
import widgets/tooltips
import ./address
import ./home { Home }
import ./keys
import ./picnic { Picnic }
import ./play
import ./presses
import ./sound { BrowserSpeaker, Speaker }

// The built site works from any folder.
const config = site.Config { base: "./" }

with Speaker = BrowserSpeaker {}

view Page() {
  live is_playing = address.wanted == play.label

  <div
    class="light"
    on.mount={presses.stop_strays()}
    on.keydown={if @is_playing { keys.press(event) }}
  >
    if address.wanted is none {
      <Home/>
    } else if @is_playing {
      <Picnic key={play.label}/>
    }
    <toasts.ToastList/>
    <tooltips.Tooltips/>
  </div>
}
