// The whole world, which moves on a tick at a time. It knows nothing of the page or the GPU.
import random { Rng }
import ../rules/history { has_had_offers, has_only_new_eggs, have_all_gone, is_later, is_next_tick }
import ../rules/sleepers { account_for, sleep_on }
import ../rules/ticks { ticks_per_second }
import ./adults { Adult }
import ./basin { Basin, is_dry_at_rim }
import ./brood { Brood }
import ./dry_year
import ./hand { Gesture, Hand }
import ./heredity { Clutch, can_breed }
import ./journal { Entry, Outcome }
import ./splashes { Splashes }
import ./toadlets { keeps_prints }
import ./weather { Weather }

// `last_year` is the latest dry year to have finished, so it's empty until the first has.
pub type World {
  pub readonly basin: Basin = Basin(),
  pub readonly weather: Weather = Weather.first(),
  pub readonly adults: List<Adult> = [],
  pub readonly brood: Brood = Brood {},
  pub readonly splashes: Splashes = Splashes(),
  pub readonly hand: Hand = Hand(),
  pub readonly season: Size = 1,
  pub readonly last_year: List<Outcome> = [],
  pub readonly tick: Size = 0,
  past: List<Entry> = [],
  clutches: List<Clutch>,
  rng: Rng,
}
  // The evening, which leads to the next storm, only comes to a pond that will stay empty.
  claim if @weather.phase() != :day { @adults.is_empty() and have_all_gone(@brood.web.bodies) }

  // From the start of the dry year, every unit that left the pond is in a sleeper or was burned.
  claim if @weather.phase() is :day | :evening {
    @brood.sleepers.all.is_empty()
  } else {
    account_for(@brood.sleepers.all, @brood.web.bodies)
  }

  // The sleepers burn once for each month of the weather's.
  claim @brood.sleepers.months_passed == @weather.months_passed()

  // There are no parents until the year is over, and then only survivors.
  claim @weather.phase() == :gathering or @brood.pairs.is_empty()
  claim can_breed(@brood.pairs, @brood.sleepers)

  // No sleeper gains mass or revives.
  claim every pub method {
    @season > old @season or sleep_on(old @brood.sleepers.all, @brood.sleepers.all)
  }

  // Whatever is done to the world, nothing that has happened to a body is undone in its season.
  claim every pub method {
    @season > old @season
      or (@season == old @season and is_later(old @brood.web.bodies, @brood.web.bodies))
  }

  // The mud keeps every print, just as it was made, until the next storm.
  claim every pub method {
    @season > old @season or keeps_prints(old @brood.toadlets.prints, @brood.toadlets.prints)
  }

  // Bodies only change as time passes, so the viewer's gestures touch none of them.
  claim every pub method except [step, run_for] {
    @season == old @season and @brood.web.bodies == old @brood.web.bodies
  }

  // Only Feed makes an offer of a shrimp, and only time takes one away.
  claim every pub method except [feed, step, run_for] {
    @brood.feeder.offers == old @brood.feeder.offers
  }

pub fn World.new(seed: Int) -> World {
  var rng = random.new(seed)
  clutches = heredity.first_clutches(edit rng)
  var world = World { clutches, rng }
  world.wake_adults()
  world
}

pub fn World.step(edit self) {
  claim if @season == old @season {
    is_next_tick(old @brood.web.bodies, @brood.web.bodies)
  } else {
    @season == old @season + 1
      and have_all_gone(old @brood.web.bodies)
      and @brood.web.bodies.is_empty()
  }

  claim if @season == old @season {
    has_had_offers(old @brood.web.bodies, @brood.web.bodies, old @brood.feeder.offers)
  }

  claim @brood.feeder.offers.is_empty()
  claim is_dry_at_rim(@basin.water.depths)

  @tick += 1
  @step_surroundings()
  if @weather.has_year_just_ended() { @choose_parents() }
  @basin.step()
  for edit adult in @adults {
    invariant has_only_new_eggs(old @brood.web.bodies, @brood.web.bodies)

    adult.step(@weather.age, edit @brood, edit @splashes, edit @rng)
  }

  @adults.retain(adult => not adult.is_gone())
  @brood.step(@tick, @weather.age, @basin, edit @splashes, edit @rng)
  @splashes.step()
  if @weather.is_next_storm_due() { @begin_season() }
}

pub fn World.follow(edit self, gesture: Gesture) {
  shower_rain = @hand.follow(gesture, edit @basin, edit @brood, edit @splashes, edit @rng)
  dry_year.damp_burrows(@weather.phase(), shower_rain, edit @brood)
}

// It eats the shrimp in the next tick. One that can't eat is offered nothing.
pub fn World.feed(edit self, id: Size) {
  spec body = (old @brood).web.bodies.get(id)
  claim if body?.fate == :in_pond and body?.stage == :tadpole {
    @brood.feeder.offers == old @brood.feeder.offers + [id]
  } else {
    identical(self, old self)
  }

  if @brood.web.bodies.get(id)?.is_growing() == true { @brood.feeder.offer(id) }
}

pub fn World.run_for(edit self, seconds: Int) {
  for _ in 0..seconds * ticks_per_second { @step() }
}

// Everyone has died, or is safely underground.
pub fn World.is_season_over(self) -> Bool {
  @adults.is_empty()
    and @brood.web.bodies.all(body => body.fate != :in_pond)
    and @brood.toadlets.all.all(toadlet => toadlet.is_underground())
}

// The last entry is this season's, so far.
pub fn World.journal(self) -> List<Entry> { @past + [Entry(@season, @weather, @brood)] }

// The weather and the viewer's tool act on the pond, and the sleepers feel them both. None of it
// touches a body.
fn World.step_surroundings(edit self) {
  claim @season == old @season and @brood.web.bodies == old @brood.web.bodies
  claim sleep_on(old @brood.sleepers.all, @brood.sleepers.all)

  was = @weather.phase()
  @weather.step(@is_season_over())
  @weather.pour_storm(edit @basin, edit @splashes, edit @rng)
  shower_rain = @hand.step(edit @basin, edit @brood, edit @splashes, edit @rng)
  dry_year.step(was, @weather, shower_rain, edit @brood)
}

fn World.choose_parents(edit self) {
  proved require @weather.phase() == :gathering

  @brood.pairs = heredity.choose_pairs(@brood.sleepers, edit @rng)
  for edit clutch in @clutches { clutch = heredity.next_clutch(clutch, @brood) }
  @last_year = @clutches.map(clutch => Outcome(@season, @brood, clutch))
}

fn World.begin_season(edit self) {
  proved require have_all_gone(@brood.web.bodies)

  @past = @journal()
  @season += 1
  @brood = Brood {}
  @weather = @weather.next(edit @rng)
  @wake_adults()
}

fn World.wake_adults(edit self) {
  require @weather.phase() == :day

  for clutch in @clutches { @adults.append(adults.pair_of(clutch, edit @rng)) }
}
