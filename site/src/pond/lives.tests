// Follows every body from tick to tick of the whole world, and holds it to the brief's three rules.
// It keeps its own clocks and writes out its own numbers, so that it shares no mistake with rules/.
import random { Rng }
import shading { Vec2 }
import ../rules/body { Body }
import ./helpers { any_gesture }
import ./hunting { KinTally }
import ./splashes { Kind }
import ./toadlets { Print }
import ./world { World }

const second = 30

// The ticks at which it last ate, began its legs, and was in the water, and where it was a tick
// ago.
data Life { fed_at: Int = 0, legs_at: Int = 0, wet_at: Int = 0, at: Vec2 = Vec2.zero() }

// What has been seen to happen in this season.
data Seen {
  mouthfuls: Int = 0,
  shrimp: Int = 0,
  fed: Int = 0,
  refused: Int = 0,
  burns: Int = 0,
  strangers_eaten: Int = 0,
  kin: KinTally = KinTally {},
  toadlets: Int = 0,
}

// `before` has the bodies as they were a tick ago, `prints` the tracks, and `let_go` the hunters
// that had just spared someone. `presses` has whom the viewer has fed since the last tick.
type Follower {
  world: World,
  tick: Int = 0,
  before: List<Body> = [],
  prints: List<Print> = [],
  let_go: List<Size> = [],
  presses: List<Size> = [],
  lives: List<Life> = [],
  seen: Seen = Seen {},
}

fn Follower.now(self, id: Size) -> Body { @world.brood.web.bodies[id] }

fn Follower.feed(edit self, id: Size) {
  @world.feed(id)
  @presses.push(id)
  if @before[id].stage != :tadpole or @before[id].fate != :in_pond { @seen.refused += 1 }
}

// The shrimp that a growing tadpole must have had from the viewer in this tick.
fn Follower.fed(self, id: Size) -> Int {
  if @now(id).fate == :starved { 0 } else { @presses.count(other => other == id) }
}

fn Follower.step(edit self) {
  season = @world.season
  @world.step()
  @tick += 1
  if @world.season != season {
    expect @before.all(body => body.fate != :in_pond)
    (@before, @lives, @prints, @seen) = ([], [], [], Seen {})
  }

  meals = @match_hunters()
  for id in 0..@before.size { @follow(id, meals.get(id)) }
  for id in @before.size..@world.brood.web.bodies.size {
    egg = @now(id)
    expect egg.stage == :egg and egg.mass == 0
    expect egg.family == Int(@world.brood.tadpoles[id].family)
    @lives.push(Life {})
  }

  @check_intents()
  @check_signs()
  @check_tracks()
  (@before, @prints, @presses) = (@world.brood.web.bodies, @world.brood.toadlets.prints, [])
}

// `swallowed` is the mass of the tadpole that it has just eaten, if it has.
fn Follower.follow(edit self, id: Size, swallowed: Int?) {
  (was, now) = (copy @before[id], @now(id))
  expect now.family == was.family and now.scent == was.scent
  if was.fate != :in_pond {
    expect now == was
  } else if was.stage == :egg {
    expect now.mass == (if now.stage == :egg { 0 } else { 6 })
    @lives[id].fed_at = @tick
  } else if was.stage == :tadpole {
    @follow_growth(id, was, now, swallowed)
  } else {
    @follow_legs(id, was, now)
  }

  if was.fate == :in_pond { @follow_wetness(id, was, now) }
}

// The food web lets anyone be stranded, and anyone with legs leave, wherever they are.
fn Follower.follow_wetness(edit self, id: Size, was: Body, now: Body) {
  edit life = @lives[id]
  if was.stage == :egg or @world.basin.depth_at(life.at) >= 6 { life.wet_at = @tick }
  life.at = @world.brood.tadpoles[id].at

  ticks_in_air = @tick - life.wet_at
  if now.fate == :stranded { expect ticks_in_air >= 4 * second }
  if now.fate == :left { expect ticks_in_air > 0 }
  if now.fate == :in_pond { expect ticks_in_air <= 4 * second }
}

// ## Mass comes only from food

fn Follower.follow_growth(edit self, id: Size, was: Body, now: Body, swallowed: Int?) {
  expect (now.fate == :starved) == (@must_burn(id) and was.mass == 0)
  if @must_burn(id) { @seen.burns += 1 }

  shrimp = now.shrimp_caught - was.shrimp_caught - @fed(id)
  algae = @gain(id) - 2 * (shrimp + @fed(id)) - (swallowed else 0)
  expect 0 <= shrimp <= 1 and 0 <= algae <= (if was.is_hunter { 0 } else { 1 })
  if @gain(id) > 0 { @lives[id].fed_at = @tick }
  @seen.mouthfuls += algae
  @seen.shrimp += shrimp
  @seen.fed += @fed(id)

  expect now.is_starving() == @is_starving(id)
  expect now.is_hunter == was.is_hunter or (now.is_hunter and was.shrimp_caught + @fed(id) >= 5)
  expect now.stage != :egg and now.fate != :left and not now.has_finished_legs()
  if now.stage == :legs {
    expect now.mass >= 30
    @lives[id].legs_at = @tick
  }
}

fn Follower.is_starving(self, id: Size) -> Bool { @tick - @lives[id].fed_at >= 12 * second }

// A shrimp from the viewer comes before any bite in its tick.
fn Follower.bites_in_hunger(self, id: Size) -> Bool { @is_starving(id) and @fed(id) == 0 }

fn Follower.must_burn(self, id: Size) -> Bool {
  interval = if @before[id].is_hunter { second } else { 3 * second }
  @is_starving(id) and (@tick - @lives[id].fed_at) % interval == 0
}

// What it must have eaten in this tick, to have the mass that it does.
fn Follower.gain(self, id: Size) -> Int {
  @now(id).mass - max(@before[id].mass - (if @must_burn(id) { 1 } else { 0 }), 0)
}

// ## Legs can't be undone

fn Follower.follow_legs(edit self, id: Size, was: Body, now: Body) {
  expect now.stage == :legs and now.mass == was.mass and now.fate != :starved
  is_ready = @tick - @lives[id].legs_at >= 16 * second
  expect now.has_finished_legs() == is_ready
  if now.fate == :stranded { expect not is_ready }
  if now.fate == :left {
    expect is_ready and @world.brood.toadlets.prints.any(print => print.id == id)
    @seen.toadlets += 1
  }
}

// ## A hunter spares the relatives that it recognizes

fn are_known_kin(one: Body, other: Body) -> Bool {
  one.family == other.family and (one.scent - other.scent).abs() <= 6
}

// Finds who ate each one that has just been eaten, and returns the mass that each hunter swallowed.
fn Follower.match_hunters(edit self) -> Map<Size, Int> {
  var meals = Map<Size, Int>()
  for id in 0..@before.size {
    if @before[id].fate == :eaten or @now(id).fate != :eaten { continue }
    hunter = @hunter_of(id, meals) else panic("no hunter ate {id} in tick {@tick}")
    (biter, prey) = (@now(hunter), @now(id))
    meals[hunter] = prey.mass
    expect prey.mass * 3 <= (biter.mass - prey.mass) * 2
    if are_known_kin(biter, prey) {
      expect @bites_in_hunger(hunter)
      @seen.kin.eaten_in_hunger += 1
    } else if biter.family == prey.family {
      @seen.kin.mistaken += 1
    } else {
      @seen.strangers_eaten += 1
    }
  }

  meals
}

// The nearest hunter within reach that has just eaten something of this one's mass, and not a
// shrimp.
fn Follower.hunter_of(self, prey: Size, taken: Map<Size, Int>) -> Size? {
  tadpoles = @world.brood.tadpoles
  var found: Size? = none, least: F32 = 3
  for id, was in @before {
    now = @now(id)
    has_bitten = now.is_hunter
      and was.is_growing()
      and now.hunger == 0
      and now.shrimp_caught == was.shrimp_caught + @fed(id)
    distance = (tadpoles[id].at - tadpoles[prey].at).length()
    meal = @gain(id) - 2 * @fed(id)
    if has_bitten and meal == @now(prey).mass and not taken.has(id) and distance < least {
      (found, least) = (id, distance)
    }
  }

  found
}

// ## What the viewer is shown

// What each is doing, which its card tells, is something that its body could be doing. A roaming
// hunter finishes its second of roaming before it gives in to its legs.
fn Follower.check_intents(self) {
  for id, tadpole in @world.brood.tadpoles {
    body = @now(id)
    if not body.is_swimming() { continue }
    is_hunting = body.is_growing() and body.is_hunter
    expect match tadpole.intent {
      :grazing | :swirling => body.is_growing() and not body.is_hunter
      :chasing_shrimp => body.is_growing()
      :roaming => body.is_hunter and body.leg_age < 2 * second
      :hunting => is_hunting
      :desperate => is_hunting and @is_starving(id)
      :digesting => body.is_hunter and not body.is_starving()
      :letting_go => body.is_hunter
      :fleeing => true
      :growing_legs => body.stage == :legs
      :leaving => body.has_finished_legs()
    }
  }
}

// The signs and the panel's counts tell of all that has just happened, and of nothing else.
fn Follower.check_signs(edit self) {
  (tadpoles, hearts) = (@world.brood.tadpoles, @new_signs(:spared))
  var eaten = List<Size>(), new_hunters = List<Size>(), letting_go = List<Size>()
  for id, was in @before {
    if @now(id).fate == :eaten and was.fate != :eaten { eaten.push(id) }
    if @now(id).is_hunter and not was.is_hunter { new_hunters.push(id) }

    // The `wait` of one that dies in the next tick never runs down.
    has_let_go = was.is_growing() and tadpoles[id].intent == :letting_go and tadpoles[id].wait == 2
    if has_let_go and not @let_go.has(id) { letting_go.push(id) }
  }

  @expect_signs_at(eaten, :swallowed)
  @expect_signs_at(new_hunters, :new_hunter)
  expect hearts.size == letting_go.size
  for k, id in letting_go {
    expect not @is_starving(id) and @is_near(id, hearts[k], 3)
    expect any other in 0..@before.size {
      other != id and are_known_kin(@now(id), @now(other)) and @is_near(other, hearts[k], 0.5)
    }
  }

  @let_go = letting_go
  @seen.kin.spared += hearts.size
  expect @world.brood.kin == @seen.kin
}

fn Follower.new_signs(self, kind: Kind) -> List<Vec2> {
  @world.splashes.all.filter(sign => sign.kind == kind and sign.age < 0.05).map(sign => sign.at)
}

fn Follower.expect_signs_at(self, ids: [Size], kind: Kind) {
  signs = @new_signs(kind)
  expect signs.size == ids.size and ids.all(id => signs.any(at => @is_near(id, at, 0.5)))
}

fn Follower.is_near(self, id: Size, at: Vec2, radius: F32) -> Bool {
  (@world.brood.tadpoles[id].at - at).length() < radius
}

// Every print stays as it was, and a toadlet that lands in water makes none.
fn Follower.check_tracks(self) {
  prints = @world.brood.toadlets.prints
  expect prints.size >= @prints.size and prints[..@prints.size] == @prints
  landings = prints[@prints.size..].filter(print => @before[print.id].fate == :left)
  expect landings.all(print => @world.basin.depth_at(print.at) < 6)
}

// The viewer often picks a starving hunter, if there is one, and may press several times.
fn Follower.feed_at_random(edit self, edit rng: Rng) {
  if @before.is_empty() or not rng.chance(0.05) { return }
  starving = @before.find_where(body => body.is_growing() and body.is_hunter and body.is_starving())
  anyone = rng.below(@before.size)
  id = if rng.chance(0.1) { starving else anyone } else { anyone }
  for _ in 0..=rng.below(3) { @feed(id) }
}

// The viewer uses the tools at random for the first two minutes, and then lets the pond dry. They
// go on pressing Feed to the end of the year.
test "every body keeps the three rules in every tick, whatever the viewer does" {
  set_time_limit(5m)
  seed = each(1, 2, 3)
  var follower = Follower { world: World.new(seed) }, rng = random.new(seed), seen = Seen {}
  var whims = random.new(seed + 100)
  while follower.world.season == 1 {
    if follower.tick < 120 * second and rng.chance(0.04) {
      follower.world.follow(any_gesture(edit rng))
    }

    if follower.tick == 120 * second { follower.world.follow(:release) }
    follower.feed_at_random(edit whims)
    seen = follower.seen
    follower.step()
    expect follower.tick < 400 * second
  }

  // A pond where nothing happened would keep the rules too.
  expect seen.mouthfuls > 0 and seen.shrimp > 0 and seen.burns > 0 and seen.toadlets > 0
  expect seen.strangers_eaten > 0 and seen.kin.mistaken > 0
  expect seen.kin.spared > 0 and seen.kin.eaten_in_hunger > 0
  expect seen.fed > 0 and seen.refused > 0

  for _ in 0..30 * second { follower.step() }
  expect follower.seen.mouthfuls > 0
}
