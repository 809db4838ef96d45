// The shrimp that the viewer feeds to one tadpole at a time. They never swim, so nobody else can
// take them, and they need no luck, so they leave the world's random numbers alone.
import ../rules/food_web { FoodWeb }
import ./tadpole { Tadpole }

// `offers` has a tadpole's id for each shrimp that's waiting for the next tick.
pub type Feeder { pub readonly offers: List<Size> = [] }

pub fn Feeder.new() -> Feeder { Feeder {} }

pub fn Feeder.offer(edit self, id: Size) { @offers.push(id) }

// They're all eaten at once, so that none is lost to legs that begin after the first.
pub fn Feeder.serve(edit self, edit web: FoodWeb, edit tadpoles: [Tadpole]) {
  for id in @offers {
    if web.hand_feed(id) { tadpoles[id].calm_down() }
  }

  @offers.clear()
}
