// The hourly wave forecast, and when it allows people to be out.
import ./clock { Minute, minutes_per_day }

pub type Metres = Decimal(2)
pub type Height = Metres where it >= 0

pub data Sea {
  // The highest waves in each hour from midnight, or none where the forecast doesn't say.
  forecast: [Height?; 24],
  limit: Height,
}

// The forecast covers this minute, and its waves aren't above the limit.
pub spec fn Sea.is_calm_at(self, minute: Int) -> Bool {
  0 <= minute < minutes_per_day and @forecast[minute / 60] is some(height) and height <= @limit
}

// Like the other functions here, this covers the minutes from `from` up to but not including `to`.
pub spec fn Sea.stays_calm(self, from: Int, to: Int) -> Bool {
  every minute in from..to { @is_calm_at(minute) }
}

pub fn Sea.is_calm(self, from: Minute, to: Minute) -> Bool {
  claim result == @stays_calm(from, to)

  var minute: Int = from
  while minute < to {
    hour = minute / 60
    if not (@forecast[hour] is some(height) and height <= @limit) { return false }

    minute = (hour + 1) * 60
  }

  true
}

// Returns the first time, from `earliest` on, after which it's calm for this many minutes.
pub fn Sea.next_calm_spell(self, earliest: Size, minutes: Size) -> Minute? {
  claim if result is some(start) { earliest <= start and @stays_calm(start, start + minutes) }

  // No spell is passed over, so none means that there isn't one in the rest of the day.
  claim every start in earliest..=minutes_per_day - minutes {
    if @stays_calm(start, start + minutes) { result is some(first) and first <= start }
  }

  var start: Int = earliest
  while start + minutes <= minutes_per_day {
    // A later start in the same hour would still take in the rough hour that ruled out this one.
    invariant every earlier in earliest..start { not @stays_calm(earlier, earlier + minutes) }

    if @is_calm(start, start + minutes) { return start }
    start = (start / 60 + 1) * 60
  }

  none
}

// Returns the last time, up to `latest`, after which it's calm for this many minutes.
pub fn Sea.last_calm_spell(self, latest: Minute, minutes: Size) -> Minute? {
  claim if result is some(start) { start <= latest and @stays_calm(start, start + minutes) }
  claim every start in 0..=latest {
    if start + minutes <= minutes_per_day and @stays_calm(start, start + minutes) {
      result is some(last) and start <= last
    }
  }

  var end: Int = min(latest + minutes, minutes_per_day)
  while end >= minutes {
    invariant end <= minutes_per_day and end <= latest + minutes

    // An earlier end in the same hour would still take in the rough hour that ruled out this one.
    invariant every later in 0..=latest {
      if end < later + minutes <= minutes_per_day { not @stays_calm(later, later + minutes) }
    }

    if @is_calm(end - minutes, end) { return end - minutes }
    end = (end - 1) / 60 * 60
  }

  none
}

// Returns the first minute, from `from` on, that's too rough. No forecast covers 24:00.
pub fn Sea.first_rough_minute(self, from: Minute) -> Minute {
  claim from <= result and @stays_calm(from, result) and not @is_calm_at(result)

  var minute = from
  while minute < minutes_per_day and @is_calm(minute, minute + 1) {
    minute = (minute / 60 + 1) * 60
  }

  minute
}

// Returns when each run of missing hours begins and ends, in order, if it's between two that are
// given.
pub fn Sea.gaps(self) -> List<(Minute, Minute)> {
  var gaps = List<(Minute, Minute)>(), covered_until: Minute? = none
  for hour, height in @forecast {
    if height is none { continue }
    if covered_until is some(from) and from < hour * 60 { gaps.push((from, hour * 60)) }
    covered_until = (hour + 1) * 60
  }

  gaps
}

// Returns the highest waves that are forecast in this time.
pub fn Sea.highest(self, from: Minute, to: Minute) -> Height? {
  require from < to

  claim every minute in from..to {
    if @forecast[minute / 60] is some(height) { result is some(most) and height <= most }
  }

  claim if result is some(most) {
    any hour in from / 60..=(to - 1) / 60 { @forecast[hour] == most }
  }

  @forecast[from / 60..to.ceil_div(60)].filter_map(height => height).max()
}
