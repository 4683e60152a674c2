// Deadlines, and the pause after a storm.
part of town

// The pause after a storm gives players time to read the report. It also means that an order which
// just misses one storm is refused, and isn't taken for the next, even in a new game.
const pause = 10s

pub fn Town.is_due(self, now: MonotonicTime) -> Bool { @deadline is some(due) and due <= now }

// If the deadline has passed, this breaks the storm without the missing orders, or ends the pause.
pub fn Town.keep_time(edit self, now: MonotonicTime) {
  claim @allows_time_to_order(old self, now)
  claim @tells_only_briefings(old self, "", now)
  claim @keeps_pause(old self, now)

  // A storm breaks if its deadline has come, whatever its players have done, and otherwise waits.
  claim if (old self).coming_storm() is not none {
    old @deadline is some(due) and (@coming_storm() is none) == (now >= due)
  }

  if not @is_due(now) { return }
  if @running_game().is_planning() { @break_storm(now) } else { @forecast_storm(now) }
}

// How much remains of the pause after the last storm, if any does.
fn Town.pause_left(self, now: MonotonicTime) -> Duration? {
  ends = (try @last_break) + pause
  if now < ends { ends - now } else { none }
}
