// What the viewer asks of the young: to find one, to read its card, and to feed it.
import ../pond/world { World }
import ./card { Card }
import ./finding { Wanted }
import ./following

var wanted: Wanted? = none
pub var shown: Card? = none

// Who was being watched at each press of Feed since the last frame.
var to_feed: List<Size> = []

// The world isn't at hand until the next frame, so the search waits for that.
pub fn look_for(one: Wanted) { @wanted = one }

pub fn feed() {
  if following.watched_id is some(id) { @to_feed.push(id) }
}

// Call this before the world's next step, which may begin a season with other ids.
pub fn take_feeds() -> List<Size> { replace(edit @to_feed, []) }

pub fn stop() {
  @shown = none
  following.stop()
}

// `seconds` have passed since the last frame, and `lead` since the world's last tick.
pub fn update(world: World, seconds: F32, lead: F32) {
  if @wanted.take() is some(one) and finding.find(one, world.brood, world.basin) is some(found) {
    following.start(found, world.season)
  }

  following.update(world, seconds, lead)
  @shown = following.watched_id.map(id => Card(id, world.brood))
}
