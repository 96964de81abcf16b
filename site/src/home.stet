// The first screen, where a level is chosen.
import browser
import ./address
import ./paint/hill { accident_seconds, hill_width, paint_accident }
import ./paint/pen { fresh_pen, keep_painted }
import ./paint/wheel { paint_wheel }
import ./rosette { Ribbon }
import ./rules/game { Game, minutes_and_seconds }
import ./rules/level { Label, Level }
import ./rules/maker
import ./saving
import ./screen { FrameTimer, prefers_stillness }

pub view Home() {
  <main class="home">
    <hgroup>
      <h1>"Put the Cheese Back"</h1>
      <p>
        "It rolled down the hill and came apart. Only the holes can tell you how the slices went."
      </p>
    </hgroup>
    <Accident/>
    <section>
      <h2>"Choose a cheese to restack"</h2>
      for level in Level.all { <LevelCard level={level}/> }
      <HalfDone/>
    </section>
  </main>
}

// A click on the picture plays it again.
view Accident() {
  var showing = 0

  <button
    class="plain replay"
    aria-label="Roll the cheese down the hill again"
    on.click={@showing += 1}
  >
    <canvas
      key={@showing}
      class="hill"
      width="2400"
      height="960"
      on.mount={await play_accident(element)}
    ></canvas>
  </button>
}

fn play_accident(canvas: HTMLCanvasElement) {
  label = Label { level: :mild, batch: 1 }
  (cheese, pieces) = (maker.make(label), maker.scatter(label).pieces)
  var seconds = if prefers_stillness() { accident_seconds } else { 0.0 }
  var timer = FrameTimer {}
  while seconds < accident_seconds {
    paint_accident(fresh_pen(canvas, hill_width) else return, cheese, pieces, seconds)
    seconds += timer.advance(await Window.next_frame())
  }

  keep_painted(canvas, () => {
    paint_accident(fresh_pen(canvas, hill_width) else return, cheese, pieces, accident_seconds)
  })
}

view LevelCard(level: Level) {
  <button
    class="plain level"
    aria-label="Play {level.title}"
    aria-describedby="about-{level.name}"
    on.click={address.start_or_resume(level)}
  >
    <canvas
      width="320"
      height="300"
      on.mount={keep_painted(element, () => paint(element, level))}
    ></canvas>
    <span id="about-{level.name}" class="about">
      <strong>{level.title}</strong>
      <span>"{level.slice_count} slices"</span>
      <small>
        if level.has_lights { "Matches light up" } else { "By eye alone" }
      </small>
      if saving.album.unfinished(level) is some(game) {
        <span class="note">
          "Carry on: {game.arrangement.stacked.size} stacked{in_piles(game)}"
        </span>
      } else if saving.album.best(level) is some(best) {
        <span class="note">
          <Ribbon rosette={best.rosette}/>
          "{best.rosette.title} in {minutes_and_seconds(best.played_ms)}"
        </span>
      }
    </span>
  </button>
}

view HalfDone() {
  live games = saving.album.earlier_games()

  if not @games.is_empty() {
    <h2>"Or carry on with an earlier one"</h2>
    <ul class="half-done">
      for game in @games key game.label {
        (stacked, slices) = (game.arrangement.stacked.size, game.arrangement.slice_count())
        <li>
          <button on.click={address.visit(game.label)}>
            "{game.label.title()}, {stacked} of {slices} stacked{in_piles(game)}"
          </button>
        </li>
      }
    </ul>
  }
}

fn in_piles(game: Game) -> Text {
  count = game.arrangement.piled_count()
  if count == 0 { "" } else { ", {count} in piles" }
}

fn paint(canvas: HTMLCanvasElement, level: Level) {
  paint_wheel(fresh_pen(canvas, 2200.0) else return, level)
}
