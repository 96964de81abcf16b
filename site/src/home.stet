// The first screen, where a kind of cheese is chosen.
import browser
import ./paint/pen { fresh_pen }
import ./paint/wheel { paint_wheel }
import ./play
import ./rosette { Ribbon }
import ./rules/game { minutes_and_seconds }
import ./rules/level { Level }

pub view Home() {
  <main class="light home">
    <hgroup>
      <h1>"Put the Cheese Back"</h1>
      <p>"It rolled down the hill and came apart. Only the holes can tell you how the slices went."</p>
    </hgroup>
    <section aria-label="Choose a cheese">
      for level in Level.all { <LevelCard level={level}/> }
    </section>
  </main>
}

view LevelCard(level: Level) {
  <button class="plain level" aria-label="Play {level.title}" aria-describedby="about-{level.name}" on.click={play.start_or_resume(level)}>
    <canvas width="320" height="300" on.mount={paint(element, level)}></canvas>
    <span id="about-{level.name}" class="about">
      <strong>{level.title}</strong>
      <span>"{level.slice_count} slices"</span>
      <small>if level.has_lights { "Matches light up" } else { "By eye alone" }</small>
      if play.album.unfinished(level) is some(game) {
        <span class="note">"Carry on: {game.arrangement.stacked.size} stacked"</span>
      } else if play.album.best(level) is some(best) {
        <span class="note">
          <Ribbon rosette={best.rosette}/>"{best.rosette.title} in {minutes_and_seconds(best.played_ms)}"
        </span>
      }
    </span>
  </button>
}

fn paint(canvas: HTMLCanvasElement, level: Level) {
  paint_wheel(fresh_pen(canvas, 2200.0) else return, level)
}
