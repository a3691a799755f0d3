// The page: it keeps the world in step with the controls, and draws it on each frame.
import browser
import gpu
import graphics
import ./panel { Panel }
import ./studio
import ./world { World }

const tick_seconds = 1.0 / 60.0

var screen: HTMLCanvasElement? = none
var has_gpu: Bool? = none

// A browser may take its GPU away, as after a long sleep, and then have none for a while.
task find_gpu {
  loop {
    @has_gpu = await gpu.start()
    if @has_gpu == true {
      await gpu.lost()
      @has_gpu = none
    }

    await sleep(2s)
  }
}

task play {
  run while @has_gpu == true and @screen is some(canvas)
  restart on studio.dish_number

  var world = World(studio.pattern.design(studio.dish_number), studio.dish_number)
  var last_frame = await Window.next_frame(), unspent = tick_seconds / 4.0
  loop {
    now = await Window.next_frame()
    seconds = (now - last_frame) / 1000.0
    last_frame = now

    // If the GPU can't keep up, the dish grows more slowly and the frames keep coming.
    unspent = min(unspent + seconds, 2.25 * tick_seconds)
    while unspent >= tick_seconds {
      for _ in 0..studio.pace.steps { world.step() }
      unspent -= tick_seconds
    }

    studio.set_hours(world.hours())
    graphics.resize_to_display(canvas)
    world.draw(canvas)
  }
}

view Page() {
  <main class="dark">
    <div class="stage">
      <canvas
        role="img"
        aria-label="A dish of gel, in which drops of salt grow colored rings."
        on.mount={@screen = element}
      ></canvas>
      if @has_gpu == false {
        <p class="notice" role="alert">"This page needs a browser that has WebGPU."</p>
      }
    </div>
    <Panel/>
  </main>
}
