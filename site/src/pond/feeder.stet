// The shrimp that the viewer feeds to one tadpole at a time. They never swim, so nobody else can
// take them, and they need no luck, so they leave the world's random numbers alone.
import ../rules/food_web { FoodWeb }
import ./grid { tick_seconds }
import ./tadpole { Tadpole }

// The picture shows a meal for this long.
pub const meal_seconds: F32 = 1.2

// The tadpole with this id was fed `age` seconds ago.
pub data Meal { id: Size, age: F32 = 0 }

// `offers` has a tadpole's id for each shrimp that's waiting for the next tick.
pub type Feeder { pub readonly offers: List<Size> = [], pub readonly meals: List<Meal> = [] }

pub fn Feeder.new() -> Feeder { Feeder {} }

pub fn Feeder.offer(edit self, id: Size) { @offers.push(id) }

// They're all eaten at once, so that none is lost to legs that begin after the first.
pub fn Feeder.serve(edit self, edit web: FoodWeb, edit tadpoles: [Tadpole]) {
  for edit meal in @meals { meal.age += tick_seconds }
  @meals.retain(meal => meal.age < meal_seconds)

  for id in @offers {
    if not web.hand_feed(id) { continue }
    tadpoles[id].calm_down()
    if not @meals.has(Meal { id }) { @meals.push(Meal { id }) }
  }

  @offers.clear()
}
