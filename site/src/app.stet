// The page: it keeps the world in step with the controls, and draws it on each frame.
import browser
import gpu
import graphics
import shading { Vec2, vec2 }
import widgets/dialog
import widgets/toasts
import ./assay { Assay }
import ./book
import ./history
import ./hours
import ./keys
import ./panel { Panel }
import ./studio
import ./timing
import ./tools
import ./world { World, camera_for }

// No control or timer replaces a dish that has unsaved changes, unless the person agrees to it.
claim before studio.begin(_) {
  studio.is_unsaved() returned false or dialog.confirm returned true
}

// Moves only count as saved once a file has been handed to the browser.
claim before history.History.note_saved { Files.download called }

const tick_seconds = 1.0 / 60.0

var screen: HTMLCanvasElement? = none
var has_gpu: Bool? = none

// The canvas is blank until the GPU that the page has now has drawn on it.
var is_drawn = false

// A browser may take its GPU away, as after a long sleep, and then have none for a while.
task find_gpu {
  loop {
    @has_gpu = await gpu.start()
    if @has_gpu == true {
      await gpu.lost()
      @has_gpu = none
      @is_drawn = false
      timing.note_lost_gpu()
    }

    await sleep(2s)
  }
}

task play {
  run while @has_gpu == true and @screen is some(canvas)
  restart on studio.dish_number

  var world = World(studio.whole_design(), studio.seed), edition_seen: Int? = none
  report(world)
  var last_frame = await Window.next_frame(), unspent = tick_seconds / 4.0
  loop {
    now = await Window.next_frame()

    // A hidden tab gets no frames, so the gap is limited.
    seconds = min((now - last_frame) / 1000.0, 0.25)
    last_frame = now
    if edition_seen != studio.edition {
      cues = studio.whole_design().cues
      bookmarks = studio.bookmarks(cues)
      world.seek(cues, timing.goal, bookmarks)
      edition_seen = studio.edition
    }

    world.follow_design()
    report(world)

    // If the GPU can't keep up, the dish grows more slowly and the frames keep coming.
    unspent = min(unspent + seconds, 2.25 * tick_seconds)
    while unspent >= tick_seconds {
      for _ in 0..timing.steps_per_tick(studio.is_polished) {
        if not world.is_behind() { world.step() }
      }

      report(world)
      unspent -= tick_seconds
    }

    world.animate(F32(seconds), studio.is_polished, tools.place)
    graphics.resize_to_display(canvas, most_pixels: 2_500_000)
    world.draw(canvas, tools.cursor)
    @is_drawn = true
  }
}

fn report(world: World) {
  timing.note_progress(world.minute(), world.is_behind())
  if world.is_finished() { book.note_finished() }
}

action save_picture() {
  skip if running

  canvas = @screen else return
  picture = (if @is_drawn { await canvas.blob("image/png") } else { none }) else {
    toasts.show("The picture couldn't be saved.", kind: :error)
    return
  }

  bytes = (await picture.array_buffer()).list()
  Files.download(Files.from_bytes("rings-in-the-gel.png", "image/png", bytes))
}

fn place_of(event: PointerEvent) -> Vec2 {
  size = vec2(F32(max(event.width, 1.0)), F32(max(event.height, 1.0)))
  camera = camera_for(size)
  camera.top_left + camera.size * vec2(F32(event.x), F32(event.y)) / size
}

view Stage() {
  // Only one finger holds the tool, or a wire would zigzag between two.
  var holder: Int? = none

  // While the keys have the tool down, a stray move of the mouse mustn't drag it.
  fn has_tool(event: PointerEvent) -> Bool {
    if @holder is some(id) { id == event.id } else { not tools.is_down }
  }

  fn leave(event: PointerEvent) {
    if not has_tool(event) { return }
    @holder = none
    tools.put_away()
  }

  <div class="stage">
    <canvas
      role="application"
      tabindex="0"
      aria-describedby="steering"
      aria-label="A dish of gel, in which drops of salt grow colored rings."
      on.mount={@screen = element}
      on.pointerdown={
        if event.button != 0 or @holder is not none { return }
        @holder = event.id
        tools.press(place_of(event))
      }
      on.pointermove={if has_tool(event) { tools.move_to(place_of(event)) }}
      on.pointerup={
        if @holder != event.id { return }
        @holder = none
        tools.let_go()
      }
      on.pointercancel={leave(event)}
      on.pointerleave={leave(event)}
      on.keydown={if @holder is none { keys.steer(event) }}
      on.blur={if @holder is none { tools.put_away() }}
    ></canvas>
    <p id="steering">{keys.steering}</p>
    if @has_gpu == false {
      <p class="notice" role="alert">"This page needs a browser that has WebGPU."</p>
    } else if timing.is_hurrying {
      <p class="notice" role="status">
        if timing.has_lost_gpu {
          "The browser took its GPU away, so the dish is growing again."
        } else {
          "The dish is hurrying to day {hours.day_and_hour(timing.goal)}."
        }
      </p>
    }
  </div>
}

view Page() {
  var is_assay = Window.address().ends_with("?assay")

  if @is_assay { <Assay has_gpu={@has_gpu == true}/> } else { <Workshop/> }
}

view Workshop() {
  <main class="dark" on.keydown={keys.press(event)}>
    <Stage/>
    <Panel on.save={save_picture()}/>
    <dialog.ConfirmDialog/>
    <toasts.ToastList/>
  </main>
}
