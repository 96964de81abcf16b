// The middle of the page: the board, with its caption above, and its legend and buttons below.
import ./board { Board }
import ./caption { Caption }
import ./controls { Controls }
import ./play

pub view Bench() {
  <section class="bench" aria-label="The board">
    <Caption/>
    <Board/>
    <Legend/>
    <Controls/>
  </section>
}

view Legend() {
  <ul class="legend" class.unneeded={play.held is none or play.below is none}>
    <li><i class="below"></i>"Holes below"</li>
    <li><i class="underside"></i>"Its underside"</li>
    <li><i class="top"></i>"Its top"</li>
  </ul>
}
