// The shrimp that the viewer feeds to one tadpole at a time. They never swim, so nobody else can
// take them, and they need no luck, so they leave the world's random numbers alone.
import ../rules/food_web { FoodWeb }
import ../rules/history { has_only_been_fed, is_same_tick }
import ./grid { tick_seconds }
import ./tadpole { Tadpole }

// The picture shows a meal for this long.
pub const meal_seconds: F32 = 1.2

// The tadpole with this id was fed `age` seconds ago.
pub data Meal { id: Size, age: F32 = 0 }

// `offers` has a tadpole's id for each shrimp that's waiting for the next tick.
pub type Feeder { pub readonly offers: List<Size> = [], pub readonly meals: List<Meal> = [] }

pub fn Feeder.new() -> Feeder { Feeder {} }

pub fn Feeder.offer(edit self, id: Size) { @offers.push(id) }

// They're all eaten at once, so that none is lost to legs that begin after the first.
pub fn Feeder.serve(edit self, edit web: FoodWeb, edit tadpoles: [Tadpole]) {
  claim has_only_been_fed(old web.bodies, web.bodies, old @offers) and @offers.is_empty()
  claim is_same_tick(old web.bodies, web.bodies)

  // These are the harms: a shrimp that was swimming is lost, or a pond that nobody feeds changes.
  claim web.shrimp == old web.shrimp and web.spoiled == old web.spoiled
  claim if old @offers.is_empty() {
    identical(web, old web) and identical(tadpoles, old tadpoles)
  }

  for edit meal in @meals { meal.age += tick_seconds }
  @meals.retain(meal => meal.age < meal_seconds)

  for id in @offers {
    if not web.hand_feed(id) { continue }
    tadpoles[id].calm_down()
    if not @meals.has(Meal { id }) { @meals.push(Meal { id }) }
  }

  @offers.clear()
}
