// The screen on which a cheese is put back.
import ./bench { Bench }
import ./grass { Grass }
import ./lamp { Lamp }
import ./play
import ./prize { Prize }
import ./stack { Stack }
import ./toolbar { Toolbar }

pub view Picnic() {
  <div class="play" class.night={play.is_lit}>
    <Toolbar/>
    <main>
      if play.is_lit {
        if play.current.rosette is some(rosette) and play.arrangement.is_solved() {
          <Prize rosette={rosette}/>
        }
        <Lamp/>
      } else {
        <Grass/>
        <Bench/>
      }
      <Stack/>
    </main>
  </div>
}
