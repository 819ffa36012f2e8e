// The page: it steps the world at a steady rate, and draws it on each frame.
import browser
import gpu
import graphics
import extra/gestures
import ./look/lens { Lens }
import ./look/picture { Picture }
import ./viewport { Viewport }
import ./world { World, ticks_per_second }

var screen: HTMLCanvasElement? = none
var has_gpu: Bool? = none
var viewport = Viewport()
var pointers = gestures.Pointers.new()

// A browser may take its GPU away, as after a long sleep, and then have none for a while.
task find_gpu {
  loop {
    @has_gpu = await gpu.start()
    if @has_gpu == true {
      await gpu.lost()
      @has_gpu = none
    }

    await sleep(2s)
  }
}

task play {
  run while @has_gpu == true and @screen is some(canvas)

  var world = World.new(1)
  var picture = Picture.new(world)
  var last_frame = await Window.next_frame(), ticks_due = 0.0
  loop {
    now = await Window.next_frame()

    // A hidden tab gets no frames, so the gap is limited.
    ticks = min(now - last_frame, 100.0) / 1000.0 * ticks_per_second
    ticks_due += ticks
    last_frame = now
    while ticks_due >= 1.0 {
      world.step()
      ticks_due -= 1.0
    }

    graphics.resize_to_display(canvas)
    @viewport.resize(F64(canvas.client_width), F64(canvas.client_height))
    camera = @viewport.camera()
    lens = Lens {
      camera,
      pixel: camera.size.x / F32(max(canvas.width, 1)),
      time: F32(now / 1000.0),
    }

    picture.draw(canvas, world, lens, F32(ticks))
  }
}

view Page() {
  <main>
    <canvas
      role="img"
      aria-label="Four almond trees, and a network of fungal threads in the soil beneath them."
      on.mount={@screen = element}
      on.pointerdown={@pointers.press(event)}
      on.pointermove={if @pointers.move(event) is some(motion) { @viewport.follow(motion) }}
      on.pointerup={@pointers.lift(event)}
      on.pointercancel={@pointers.cancel(event)}
      on.wheel.prevent={@viewport.follow(gestures.wheel(event, always_zooms: true))}
    ></canvas>
    if @has_gpu == false { <p>"This page needs WebGPU."</p> }
  </main>
}
