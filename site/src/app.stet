// The page: it steps the world at a steady rate, and draws it on each frame.
import browser
import gpu
import graphics
import widgets/shortcuts
import widgets/toasts
import ./look/lens { Lens }
import ./look/picture { Picture }
import ./ui/about { About }
import ./ui/card { Card }
import ./ui/commands
import ./ui/figures { Ledger }
import ./ui/garden
import ./ui/inspector
import ./ui/signs { Signs }
import ./ui/stage { Stage }
import ./ui/toolbar { Caption, Toolbar }
import ./wording
import ./world { World, ticks_per_second }

const census_seconds = 0.5

// No handler or task has another way to add phosphorus, to take it back, or to cut a thread.
claim never uses World.sprinkle except [do_the_gardening]
claim never uses World.undo except [undo_if_asked]
claim never uses World.cut except [do_the_gardening]

var has_gpu: Bool? = none
var has_lost_an_orchard = false
var listener = shortcuts.Listener()

// A browser may take its GPU away, as after a long sleep, and then have none for a while.
task find_gpu {
  loop {
    @has_gpu = await gpu.start()
    if @has_gpu == true {
      await gpu.lost()
      figures.forget()
      inspector.close()
      (@has_gpu, @has_lost_an_orchard) = (none, true)
    }

    await sleep(2s)
  }
}

// This kind of toast goes when its action is stopped, so it isn't left over a newly planted
// orchard.
action explain_the_restart() {
  restart if running

  notice = "The browser took the GPU away, so the orchard has started again from its first day."
  _ = await toasts.show_with_button(notice, "OK", duration: 20s)
}

task play {
  run while @has_gpu == true and stage.screen is some(canvas)
  restart on garden.season

  garden.offer_undo(false)
  var world = World.new(garden.season)
  var picture = Picture.new(world)
  var last_frame = await Window.next_frame(), time = 0.0, ticks_due = 0.0, next_census = 0.0
  figures.forget()
  garden.forget_strokes()
  inspector.close()

  // This comes after a frame, so that its time doesn't run out in a hidden tab.
  if @has_lost_an_orchard { explain_the_restart() } else { explain_the_restart.stop() }
  @has_lost_an_orchard = false
  loop {
    now = await Window.next_frame()

    // A hidden tab gets no frames, so the gap is limited.
    seconds = min(now - last_frame, 100.0) / 1000.0
    ticks = seconds * ticks_per_second * garden.pace.speed
    (last_frame, time, ticks_due) = (now, time + seconds, ticks_due + ticks)

    inspector.search(world, picture.grains)
    world.move_awnings(garden.shaded, F32(seconds))
    await undo_if_asked(edit world)
    strokes = garden.strokes_due()
    for _ in 0..strokes {
      do_the_gardening(edit world, seconds / F64(strokes))
      await undo_if_asked(edit world)
    }

    while ticks_due >= 1.0 {
      world.step()
      ticks_due -= 1.0
    }

    garden.offer_undo(world.can_undo())
    if time >= next_census {
      figures.count(world)
      next_census = time + census_seconds
    }

    graphics.resize_to_display(canvas, most_pixels: 3_000_000)
    stage.fit(canvas)
    stage.keep_up_with_the_tip()
    camera = stage.viewport.camera()
    lens = Lens {
      camera,
      pixel: camera.size.x / F32(max(canvas.width, 1)),
      time: F32(time),
      shows_prices: garden.shows_prices,
    }

    if figures.history.last() is some(census) { picture.tend_blossom(census, F32(ticks)) }
    picture.draw(canvas, world, lens, F32(ticks), inspector.pick?.ring(stage.viewport))
    inspector.refresh(world, picture.grains, now)
  }
}

// A stroke ends with a handful of fertilizer, so that a tap is worth making.
const handful = 10
const pellets_per_second = 60.0

// Makes the next stroke, which took this long.
fn do_the_gardening(edit world: World, seconds: F64) {
  // It sprinkles at most once, and only sprinkles or cuts along a stroke made with that tool.
  claim World.sprinkle.calls.size <= 1
  claim before World.sprinkle(_, from, to, _) {
    last garden.take_stroke returned some(stroke)
      and stroke.tool == :fertilizer
      and identical((from, to), (stroke.from, stroke.to))
  }

  claim before World.cut(_, from, to) {
    last garden.take_stroke returned some(stroke)
      and stroke.tool == :spade
      and identical((from, to), (stroke.from, stroke.to))
  }

  stroke = garden.take_stroke() else return
  poured = (seconds * pellets_per_second + F64(Random.below(100)) / 100.0).to_int_clamped(0, 20)
  match stroke.tool {
    :fertilizer => {
      world.sprinkle(stroke.from, stroke.to, if stroke.is_over { handful } else { poured })
      if stroke.is_over { world.end_pour() }
    }
    :spade => world.cut(stroke.from, stroke.to)
    :hand | :loupe => {}
  }
}

// The frame waits for the count, so the ledger never shows an undo that's half done. The gardener
// may ask again meanwhile.
fn undo_if_asked(edit world: World) {
  claim before World.undo(_) { last garden.take_undo returned true }

  while garden.take_undo() {
    if (await world.undo()) is some(grains) {
      toasts.show(wording.back_in_the_sack(grains), kind: :success)
    }
  }
}

fn press_key(event: KeyEvent) {
  if @listener.press(event, commands.all_shortcuts()) is some(command) {
    commands.run(command)
  } else {
    stage.move_by_key(event)
  }
}

view Page() {
  <main class="dark" on.keydown={press_key(event)}>
    <Stage/>
    if @has_gpu == true {
      <Signs/>
      <Ledger/>
      <Caption/>
      <Toolbar/>
      <Card/>
      if commands.shows_about { <About/> }
    } else if @has_gpu == false {
      <p class="notice">"This page needs WebGPU."</p>
    }

    <toasts.ToastList/>
  </main>
}
