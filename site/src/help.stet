// How to play.
import widgets/dialog
import widgets/shortcuts
import ./keys

// The picture's bubble, and how far above its middle each cut passes.
const bubble_radius = 40.0
const cut_rises: List<F64> = [-36.0, -14.0, 8.0, 30.0]

pub view Help(on.close) {
  <dialog.Dialog class="help" aria-label="How to play" on.close={on.close()}>
    <h2 tabindex="-1" autofocus>"How to play"</h2>
    <div class="sides">
      <div>
        <OneBubble/>
        <ol>
          <li>
            <b>"Pick up a slice"</b>
            " and stack it. An end, with its wax down, is the easiest start."
          </li>
          <li>
            <b>"Find the next one."</b>
            " Several of its holes will be in the same pattern, but larger or smaller. It may be turned, or lying the wrong way up."
          </li>
          <li>
            <b>"Line it up."</b>
            " Drag to turn it, and double-click to flip it, until each dark ring on its underside fits a blue hole below."
          </li>
          <li>
            <b>"Spotted a pair?"</b>
            " Set aside lifts the stack on to the grass as a pile, or just the stacked slice in hand and those above it. A pile is picked up, turned and flipped like one thick slice. To change it or take it apart, stack it again. Once the lamp has shown a wrong join, a red mark shows which piles have one."
          </li>
          <li>
            <b>"In a muddle?"</b>
            " Start again scatters the slices as they first lay, and Undo brings them back. Your time, hints and rosette stay."
          </li>
          <li>
            <b>"Stack them all,"</b>
            " and a lamp shows the bubbles. A wrong join shears them. The cheese is right either way up."
          </li>
        </ol>
      </div>
      <div class="wide-only"><shortcuts.Sheet commands={keys.commands}/></div>
    </div>
    <footer><button class="primary" on.click={on.close()}>"Got it"</button></footer>
  </dialog.Dialog>
}

view OneBubble() {
  <figure>
    <svg
      viewBox="0 0 500 110"
      role="img"
      aria-label="A bubble, and the four holes that are cut from it"
    >
      <rect class="paste" width="120" height="110" rx="10"/>
      <circle class="hole" cx="60" cy="55" r={bubble_radius}/>
      for at, rise in cut_rises key at {
        x = 190.0 + 88.0 * F64(at)
        <path class="cut" d="M0 {55.0 - rise}H120"/>
        <circle class="paste" cx={x} cy="55" r="42"/>
        <circle
          class="hole"
          cx={x}
          cy="55"
          r={0.8 * (bubble_radius.powi(2) - rise.powi(2)).sqrt()}
        />
      }
      <path class="arrow" d="M126 55h15m-6 -6l6 6l-6 6"/>
    </svg>
    <figcaption>"From one cut to the next, a bubble's hole grows and then shrinks."</figcaption>
  </figure>
}
