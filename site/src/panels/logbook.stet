// The card that says which tower it is, how it's doing, and what to do next.
import ../game
import ../rules/plots { Plot }
import ../rules/watch { lean_limit, movement_limit, watch_days }
import ./aim
import ./words

pub view Logbook() {
  live lean = game.works.tower.lean
  live movement = game.works.watch.movement()
  live days_watched = words.days_watched(game.works)

  <section class="panel logbook">
    <h1>"Ease the Tower Back"</h1>
    <PlotPicker/>
    <dl class="gauges">
      <Gauge name="Lean" angle={@lean} limit={lean_limit} places={2}/>
      <Gauge name="Movement a day" angle={@movement} limit={movement_limit} places={3}/>
    </dl>
    <label class="vigil">
      <span>"Day {game.works.day()}"</span>
      <span>"Calm for {@days_watched} of {watch_days} days"</span>
      <progress max={watch_days} value={@days_watched}></progress>
    </label>
    <p role="status" class="advice verdict-{game.works.verdict().name}">
      {words.advice(game.works, surveys: game.outlook.survey_count)}
    </p>
    if game.works.verdict() == :safe and Plot.all.get(Int(game.works.plot) + 1) is some(next) {
      <button class="primary" on.click={game.start(next)}>"On to the {next.name}"</button>
    }
    <p class="aim">{aim.reading(game.works, game.wanted) else ""}</p>
    <p class="tally">{words.tally(game.works.ground)}</p>
  </section>
}

view PlotPicker() {
  <div class="segmented" role="group" aria-label="Tower">
    for plot in Plot.all {
      <button aria-pressed={plot == game.works.plot} on.click={game.choose(plot)}>
        {plot.title}
      </button>
    }
  </div>
}

view Gauge(name: Str, angle: Int, limit: Int, places: Int) {
  is_within = angle.abs() <= limit

  <div class.within={is_within}>
    <dt>{name}</dt>
    <dd class="figure">"{words.degrees(angle, places)} " <small>{words.way(angle)}</small></dd>
    <dd class="limit">"{if is_within { "within" } else { "over" }} {words.degrees(limit, 2)}"</dd>
  </div>
}
