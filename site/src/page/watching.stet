// What the viewer asks of the young: to find one, to read its card, and to feed it.
import icons { Icon }
import ../pond/world { World }
import ./following
import ./portrait { Portrait, Wanted }

var wanted: Wanted? = none
var shown: Portrait? = none

// Who was being watched at each press of Feed since the last frame.
var to_feed: List<Size> = []

// The world isn't at hand until the next frame, so the search waits for that.
pub fn look_for(one: Wanted) { @wanted = one }

pub fn feed() {
  if following.watched_id is some(id) { @to_feed.push(id) }
}

// Call this before the world's next step, which may begin a season with other ids.
pub fn take_feeds() -> List<Size> { replace(edit @to_feed, []) }

pub fn stop() {
  @shown = none
  following.stop()
}

// `seconds` have passed since the last frame, and `lead` since the world's last tick.
pub fn update(world: World, seconds: F32, lead: F32) {
  if @wanted.take() is some(one) and portrait.find(one, world.brood, world.basin) is some(found) {
    following.start(found, world.season)
  }

  following.update(world, seconds, lead)
  @shown = following.watched_id.map(id => Portrait(id, world.brood))
}

pub view Card() {
  one = @shown else return

  <section class="portrait panel" aria-label="The one you’re watching">
    <header>
      <h2>{one.name}</h2>
      <button
        class="primary feed"
        aria-keyshortcuts="G"
        disabled={not one.can_eat}
        on.click={feed()}
      >
        <Icon name={icons.shrimp}/>"Feed"
      </button>
      <button class="ghost icon small" aria-label="Stop watching" on.click={stop()}>
        <Icon name={icons.x}/>
      </button>
    </header>
    <p>{one.doing}</p>
    if not one.plan.is_empty() { <p class="plan">{one.plan}</p> }
    <dl>
      if one.mass_now is some(mass_now) {
        <div><dt>"Left at"</dt><dd>"{one.mass}"</dd></div>
        <div><dt>"Mass now"</dt><dd>"{mass_now}"</dd></div>
      } else {
        <div><dt>"Mass"</dt><dd>"{one.mass}"</dd></div>
      }
      <div><dt>"Shrimp caught"</dt><dd>"{one.shrimp_caught}"</dd></div>
      <div><dt>"Daring"</dt><dd>"{(one.daring * 100).to_fixed(0)}%"</dd></div>
      <div><dt>"Taste for meat"</dt><dd>"{(one.appetite * 100).to_fixed(0)}%"</dd></div>
    </dl>
  </section>
}
