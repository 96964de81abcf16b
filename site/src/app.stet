import ./bench { Bench }
import ./grass { Grass }
import ./lamp { Lamp }
import ./play
import ./stack { Stack }

view Page() {
  <div class="light play" class.night={play.is_lit}>
    <header><h1>"Put the Cheese Back"</h1></header>
    <main>
      if not play.is_lit { <Grass/> }
      if play.is_lit { <Lamp/> } else { <Bench/> }
      <Stack/>
    </main>
  </div>
}
