// The prize for a cheese that's been put back, as at a country show.
import ./rules/game { Rosette }

pub view Ribbon(rosette: Rosette) {
  <svg class={rosette.name} viewBox="-50 -50 100 135" aria-hidden="true">
    <path class="tails" d="M-24 20L-38 78L-20 69L-10 84L0 36L10 84L20 69L38 78L24 20Z"/>
    for pleat in 0..16 {
      <circle class="pleat" cy="-37" r="10" transform="rotate({F64(pleat) * 22.5})"/>
    }
    <circle class="pleat" r="37"/>
    <circle class="button" r="28"/>
    <path class="wedge" d="M-17 -2L8 -15Q17 -10 17 -2V13H-17ZM-17 -2H17"/>
    <circle class="hole" cx="-6" cy="6" r="3"/>
    <circle class="hole" cx="7" cy="4" r="2"/>
  </svg>
}
