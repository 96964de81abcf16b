import widgets/toasts
import ./bench { Bench }
import ./grass { Grass }
import ./lamp { Lamp }
import ./play
import ./stack { Stack }
import ./toolbar { Toolbar }

view Page() {
  <div class="light play" class.night={play.is_lit}>
    <Toolbar/>
    <main>
      if not play.is_lit { <Grass/> }
      if play.is_lit { <Lamp/> } else { <Bench/> }
      <Stack/>
    </main>
    <toasts.ToastList/>
  </div>
}
