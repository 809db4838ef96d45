// The page: it passes the viewer's gestures to the world, steps it, and draws it on each frame.
import browser
import gpu
import graphics
import widgets/tooltips
import ./draw/scene { Scene }
import ./page/following
import ./page/keys
import ./page/notebook { Notebook }
import ./page/pace
import ./page/panels { CardPanel, Counts, Fates, Story }
import ./page/pointer
import ./page/report { Report }
import ./page/seeds { RandomSeeds, Seeds }
import ./page/toolbar { Toolbar }
import ./page/tools
import ./page/watching
import ./pond/grid { tick_seconds }
import ./pond/world { World }

with Seeds = RandomSeeds {}

// The page opens this many seconds into the first storm, as the toads are coming out.
const opening_seconds = 3
const milliseconds_between_reports = 150.0

var screen: HTMLCanvasElement? = none
var has_gpu: Bool? = none
var gpus_lost = 0
var report: Report? = none

// A browser may take its GPU away, as after a long sleep, and then have none for a while.
task find_gpu {
  loop {
    @has_gpu = await gpu.start()
    if @has_gpu == true {
      await gpu.lost()
      (@has_gpu, @gpus_lost) = (none, @gpus_lost + 1)
    }

    await sleep(2s)
  }
}

// The world isn't on the GPU, so it outlasts one that's lost.
task play {
  run while @screen is some(canvas)

  var world = World.new(Seeds.pick())
  world.run_for(opening_seconds)
  loop {
    _ = await Window.next_frame()
    if @has_gpu == true { await show(edit world, canvas) }
  }
}

// Returns when the GPU is lost, even if another has been found since the last frame.
fn show(edit world: World, canvas: HTMLCanvasElement) {
  (scene, lost_before) = (Scene.new(), @gpus_lost)
  var last_frame = await Window.next_frame(), lead: F32 = 0, last_report = 0.0
  loop {
    now = await Window.next_frame()
    if @gpus_lost != lost_before { return }

    // A hidden tab gets no frames, so the gap is limited.
    seconds = min(F32(now - last_frame) / 1000, 0.25)
    last_frame = now
    for gesture in tools.take_gestures(now) { world.follow(gesture) }
    for id in watching.take_feeds() { world.feed(id) }
    lead += min(seconds * pace.speed, 0.25)
    while lead >= tick_seconds {
      world.step()
      tools.pass_tick()
      lead -= tick_seconds
    }

    if now - last_report >= milliseconds_between_reports {
      (@report, last_report) = (Report(world), now)
    }

    watching.update(world, seconds, lead)
    graphics.resize_to_display(canvas, most_pixels: 2_600_000)
    aspect = F32(max(canvas.width, 1)) / F32(max(canvas.height, 1))
    scene.draw(canvas, world, following.camera.view(aspect), following.watched_id, lead)
  }
}

view Page() {
  <main class="dark" on.keydown={keys.press(event)} on.keyup={keys.lift(event)}>
    <canvas
      role="img"
      aria-label="A desert pond, seen from above, where spadefoot tadpoles grow as the water dries"
      on.mount={@screen = element}
      on.pointerdown={pointer.press(event)}
      on.pointermove={pointer.move(event)}
      on.pointerup={pointer.lift(event)}
      on.pointercancel={pointer.cancel(event)}
      on.wheel={pointer.turn_wheel(event)}
      on.contextmenu={event.prevent_default()}
      class.looking={tools.chosen is none}
    ></canvas>
    if @has_gpu == false {
      <p class="notice panel">"This page needs WebGPU."</p>
    } else if @report is some(report) {
      <div class="corner">
        <Story report={report}/>
        if watching.shown is some(card) { <CardPanel card={card}/> }
      </div>
      if report.census.total() > 0 { <Counts report={report}/> }
      if report.census.total() > 0 and report.census.eggs == 0 { <Fates report={report}/> }
      <Toolbar explains_damp={report.phase == :dry_year and not report.has_year_had_shower}/>
      <keys.Aim/>
      if pace.is_reading {
        <Notebook
          entries={report.journal}
          last_year={report.last_year}
          on.close={pace.set_reading(false)}
        />
      }
    }
    <tooltips.Tooltips/>
  </main>
}
