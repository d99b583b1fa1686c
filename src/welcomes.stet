// When each homeowner's recent welcomes were sent, since a first frame is timed from its own.
//
// Anyone can replay a hello, so a limit on how many are kept would let a stranger push out a real
// one. They're kept in two batches instead, and the older is dropped whole once it's too old to
// use.
import ./parties { Name }

// A homeowner's session goes stale after a longer gap than this.
pub const max_gap = 2m

pub type Welcomes {
  older: Map<Name, List<MonotonicTime>> = Map(),
  newer: Map<Name, List<MonotonicTime>> = Map(),
  newer_since: MonotonicTime = MonotonicTime.distant_past(),
}
  claim every _, times in @older {
    every sent in times { sent <= @newer_since }
  }
  claim every _, times in @newer {
    every sent in times { sent - @newer_since <= max_gap }
  }

pub fn Welcomes.new() -> Welcomes { Welcomes {} }

pub fn Welcomes.record(edit self, home: Name, now: MonotonicTime) {
  // This welcome is recent for two minutes, and every other for just as long as it would have been.
  claim every whose: Name, back: u64, later: MonotonicTime {
    if later >= now {
      @is_recent(whose, back, later)
        == if whose != home {
          (old self).is_recent(whose, back, later)
        } else if back > 0 {
          (old self).is_recent(whose, back - 1, later)
        } else {
          later - now <= 2m
        }
    }
  }

  if now - @newer_since > max_gap {
    @older = replace(edit @newer, Map())
    @newer_since = now
  }

  @newer.get_or_insert(home, []).push(now)
}

pub fn Welcomes.forget(edit self, home: Name) {
  claim every whose: Name, back: u64, now: MonotonicTime {
    @is_recent(whose, back, now) == (whose != home and (old self).is_recent(whose, back, now))
  }

  _ = @older.swap_remove(home)
  _ = @newer.swap_remove(home)
}

// `back` is how many welcomes the homeowner has been sent since the one in question.
pub fn Welcomes.is_recent(self, home: Name, back: u64, now: MonotonicTime) -> Bool {
  @sent_at(home, back) is some(sent) and now - sent <= max_gap
}

fn Welcomes.sent_at(self, home: Name, back: u64) -> MonotonicTime? {
  var left = back
  if @newer.get(home) is some(times) {
    if left < times.size { return times[times.size - 1 - Int(left)] }
    left -= u64(times.size)
  }

  times = try @older.get(home)
  if left < times.size { times[times.size - 1 - Int(left)] } else { none }
}
