// The page. It finds a GPU, and then moves the game on and draws it at each frame.
import browser
import gpu
import graphics
import ./game
import ./hold
import ./layout
import ./panels/controls
import ./panels/help { Help }
import ./panels/keys
import ./panels/logbook { Logbook }
import ./panels/toolbar { Toolbar }
import ./panels/words
import ./picture/scene { Scene }
import ./pointer
import ./rules/works

// The drill is only ever sent by the player, or by the engineer whom they called.
claim never uses works.Works.obey except [game.command, game.heed_engineer]

// Nothing is saved between visits.
claim never uses Storage

var screen: HTMLCanvasElement? = none
var paper: HTMLCanvasElement? = none
var loupe: HTMLCanvasElement? = none
var has_gpu: Bool? = none

// A browser may take its GPU away, as after a long sleep, and then have none for a while.
task find_gpu {
  loop {
    @has_gpu = await gpu.start()
    if @has_gpu == true {
      await gpu.lost()
      @has_gpu = none
    }

    await sleep(2s)
  }
}

// The scene is lost with the GPU, but the game isn't, so the scene is made again from the game.
task play {
  run while @has_gpu == true and @screen is some(canvas)
  restart on game.attempt

  var scene = Scene(game.works)
  var last_frame = await Window.next_frame()
  loop {
    now = await Window.next_frame()

    // A hidden tab gets no frames, so the gap is limited.
    seconds = min(now - last_frame, 250.0) / 1000.0
    days = if controls.shows_help { 0.0 } else { seconds * game.days_per_second }
    last_frame = now
    game.pass(days)
    scene.pointed_at = game.pointed_at
    scene.follow(game.works, days, game.tick_part)
    if fitted(canvas) is some(ready) { scene.draw(game.works, ready, layout.measure()) }
    if fitted(@paper) is some(ready) { scene.draw_trace(game.outlook, ready) }
    if fitted(@loupe) is some(ready) { scene.draw_loupe(game.works, ready) }
  }
}

// Sizes a canvas to the screen. This gives none if the styles have hidden it.
fn fitted(element: HTMLCanvasElement?) -> HTMLCanvasElement? {
  canvas = try element
  if canvas.client_width == 0 { return none }
  graphics.resize_to_display(canvas)
  canvas
}

fn press_key(event: KeyEvent) {
  toolbar.allow_tooltips_on_tab(event)
  keys.press(event)
}

view Page() {
  <main class="light" on.keydown={press_key(event)} on.keyup={keys.release(event)}>
    <canvas
      id="world"
      role="img"
      aria-label="A leaning tower, and a cutaway of the sand and clay beneath it."
      on.mount={@screen = element}
      on.pointerdown={pointer.press(event)}
      on.pointermove={pointer.move(event)}
      on.pointerup={pointer.release(event)}
      on.pointercancel={pointer.release(event)}
      on.pointerleave={pointer.leave(event)}
      on.contextmenu={hold.end(:menu_opened)}
    ></canvas>
    <Logbook/>
    <Recorder/>
    <canvas
      id="loupe"
      role="img"
      aria-label="A close view of the grains at the aim."
      on.mount={@loupe = element}
    ></canvas>
    <Toolbar/>
    if controls.shows_help { <Help/> }
    if @has_gpu == false {
      <p role="alert" class="panel no-gpu">"This page needs a browser with WebGPU."</p>
    }
  </main>
}

view Recorder() {
  <figure class="panel recorder">
    <figcaption>"The pendulum's trace"</figcaption>
    <div class="axis"><span>"8° left"</span><span>"upright"</span><span>"8° right"</span></div>
    <div class="sheet">
      <canvas
        id="trace"
        role="img"
        aria-label="The whole history of the lean, up to today at the pen, and any survey as a dashed line."
        on.mount={@paper = element}
      ></canvas>
      <p role="status" class="survey">{words.findings(game.outlook.survey)}</p>
    </div>
    <div class="key">
      <span class="sand">"sand"</span>
      <span class="clay">"clay"</span>
      <span class="lead">"weights"</span>
    </div>
  </figure>
}
