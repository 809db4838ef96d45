// A page, and a twin of its world that keeps pace with it. The twin tells a test when and where to
// look, and the test then looks at the page.
import shading { Vec2 }
import test_tabs { BrowserTab, wait }
import ./page/seeds { Seeds }
import ./pond/hand { Tool }
import ./pond/world { World }
import ./sight { look }
import ./viewer { open_pond, point_at, watch }

// With this, every tab shows the world that `World.new(seed)` makes.
pub data FixedSeed { seed: Int }

pub FixedSeed is Seeds {
  fn pick(self) -> Int { @seed }
}

pub data Twins { tab: BrowserTab, world: World }

// The page opens 3 seconds into the storm, and open_pond waits for two frames.
pub fn Twins.new(is_phone: Bool = false) -> Twins {
  var twins = Twins { tab: open_pond(is_phone: is_phone), world: World.new(Seeds.pick()) }
  twins.world.run_for(3)
  for _ in 0..2 { twins.step_frame() }
  twins
}

// A frame is 200 ms.
fn Twins.step_frame(edit self) {
  for _ in 0..6 { @world.step() }
}

pub fn Twins.wait_until(edit self, is_ready: fn(World) -> Bool) {
  var frames = 0
  while not is_ready(@world) {
    expect @world.season == 1
    @step_frame()
    frames += 1
  }

  wait(200ms * frames)
}

pub fn Twins.wait_for(edit self, seconds: Int) {
  @world.run_for(seconds)
  wait(1s * seconds)
}

pub fn Twins.look(edit self) {
  @step_frame()
  look(@tab)
}

// This takes a second, of which `watch` waits 400 ms.
pub fn Twins.watch(edit self, at: Vec2) {
  watch(@tab, at)
  wait(600ms)
  @world.run_for(1)
}

// The tool has to have been chosen on the page, which mustn't be zoomed.
pub fn Twins.hold_until(edit self, tool: Tool, at: Vec2, is_done: fn(World) -> Bool) {
  point_at(@tab, at)
  @tab.pointer_down()
  @world.follow(:press(tool, at))
  @wait_until(is_done)
  @tab.pointer_up()
  @world.follow(:release)
}

// Both have run for this long since the storm broke, and the page is on Pause.
pub fn paused_at(time: Duration) -> Twins {
  var twins = Twins()
  twins.wait_until(world => world.tick >= time.ms() * 30 / 1000)
  twins.tab.click("Pause")
  twins
}
