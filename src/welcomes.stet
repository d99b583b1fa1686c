// When each party's recent welcomes were sent, since a first frame is timed from its own.
//
// Anyone can replay a hello, so a limit on how many are kept would let a stranger push out a real
// one. They're kept in two batches instead, and the older is dropped whole once it's too old to
// use.
import ./parties { Party }

// A session goes stale after a longer gap than this.
const max_gap = 2m

pub fn is_in_time(renewed_at: MonotonicTime?, now: MonotonicTime) -> Bool {
  renewed_at is some(time) and now - time <= max_gap
}

pub type Welcomes {
  older: Map<Party, List<MonotonicTime>> = Map(),
  newer: Map<Party, List<MonotonicTime>> = Map(),
  newer_since: MonotonicTime = MonotonicTime.distant_past(),
}
  claim every _, times in @older {
    every sent in times { sent <= @newer_since }
  }
  claim every _, times in @newer {
    every sent in times { sent - @newer_since <= max_gap }
  }

pub fn Welcomes.new() -> Welcomes { Welcomes {} }

pub fn Welcomes.record(edit self, party: Party, now: MonotonicTime) {
  // This welcome is recent for two minutes, and every other for just as long as it would have been.
  claim every whose: Party, back: u64, later: MonotonicTime {
    if later >= now {
      @is_recent(whose, back, later)
        == if whose != party {
          (old self).is_recent(whose, back, later)
        } else if back > 0 {
          (old self).is_recent(whose, back - 1, later)
        } else {
          later - now <= 2m
        }
    }
  }

  if now - @newer_since > max_gap {
    @older = replace(edit @newer, Map())
    @newer_since = now
  }

  @newer.get_or_insert(party, []).push(now)
}

pub fn Welcomes.forget(edit self, party: Party) {
  claim every whose: Party, back: u64, now: MonotonicTime {
    @is_recent(whose, back, now) == (whose != party and (old self).is_recent(whose, back, now))
  }

  _ = @older.swap_remove(party)
  _ = @newer.swap_remove(party)
}

// Returns none if the welcome has been forgotten. `back` is how many the party has been sent since.
pub fn Welcomes.sent_at(self, party: Party, back: u64) -> MonotonicTime? {
  var left = back
  if @newer.get(party) is some(times) {
    if left < times.size { return times[times.size - 1 - Int(left)] }
    left -= u64(times.size)
  }

  times = try @older.get(party)
  if left < times.size { times[times.size - 1 - Int(left)] } else { none }
}

pub spec fn Welcomes.is_recent(self, party: Party, back: u64, now: MonotonicTime) -> Bool {
  @sent_at(party, back) is some(sent) and now - sent <= 2m
}
