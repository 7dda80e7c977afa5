import ./samples { at }

// It's calm from 07:00 to 09:00 and from 10:00 to 13:00. The forecast has only those hours and the
// rough one between them.
fn two_spells() -> Sea {
  var sea = Sea { forecast: [none; 24], limit: 1.5 }
  heights: List<Height> = [0.8, 1.5, 1.51, 1.2, 1.0, 0.9]
  for offset, height in heights { sea.forecast[7 + offset] = height }
  sea
}

test "waves at the limit are calm, and one minute of a rougher hour isn't" {
  expect two_spells().is_calm(at("07:00"), at("09:00"))
  expect not two_spells().is_calm(at("08:50"), at("09:01"))
  expect not two_spells().is_calm(at("08:00"), at("11:00"))
}

test "an hour with no forecast isn't calm" {
  expect not two_spells().is_calm(at("06:59"), at("07:10"))
  expect not two_spells().is_calm(at("12:55"), at("13:05"))
}

test "a spell that's too short is passed over" {
  expect two_spells().next_calm_spell(at("07:30"), 90) == at("07:30")
  expect two_spells().next_calm_spell(at("07:30"), 91) == at("10:00")
  expect two_spells().next_calm_spell(at("07:30"), 181) is none
}

test "a spell may last until midnight" {
  sea = Sea { forecast: [some(1); 24], limit: 1 }
  expect sea.next_calm_spell(at("23:00"), 60) == at("23:00")
  expect sea.next_calm_spell(at("23:01"), 60) is none
}

test "the next calm spell is the first there is" (is_rough: [Bool; 24], from: Minute, length: u8) {
  var sea = Sea { forecast: [none; 24], limit: 1 }
  for hour in 0..24 {
    sea.forecast[hour] = if is_rough[hour] { 2 } else { 1 }
  }

  minutes = Int(length) + 1
  var expected: Int? = none
  for start in from..=minutes_per_day - minutes {
    if every minute in start..start + minutes { not is_rough[minute / 60] } {
      expected = start
      break
    }
  }

  expect sea.next_calm_spell(from, minutes) == expected
}

test "the highest waves are those of any hour that the time touches" {
  expect two_spells().highest(at("07:50"), at("08:00")) == 0.8
  expect two_spells().highest(at("07:50"), at("08:01")) == 1.5
}

test "the last calm spell ends as late as it can" {
  expect two_spells().last_calm_spell(at("11:00"), 90) == at("11:00")
  expect two_spells().last_calm_spell(at("24:00"), 90) == at("11:30")
  expect two_spells().last_calm_spell(at("09:59"), 90) == at("07:30")
  expect two_spells().last_calm_spell(at("09:59"), 121) is none
}

test "the first rough minute may be now, or have no forecast" {
  expect two_spells().first_rough_minute(at("07:10")) == at("09:00")
  expect two_spells().first_rough_minute(at("09:10")) == at("09:10")
  expect two_spells().first_rough_minute(at("10:00")) == at("13:00")
  expect Sea { forecast: [some(1); 24], limit: 1 }.first_rough_minute(0) == at("24:00")
}
