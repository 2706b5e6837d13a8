import random
import tzdata
import ./samples { hours }

fn london() -> Zone {
  tzdata.load("Europe/London") else panic("that zone is built in")
}

// These are on both sides of UTC, and their clocks change by different amounts.
fn any_zone(edit rng: random.Rng) -> Zone {
  names = ["UTC", "Europe/London", "America/New_York", "America/St_Johns", "Australia/Lord_Howe"]
  tzdata.load(names[rng.below(names.size)]) else panic("those zones are built in")
}

// A quarter of an hour in 2027, which is often close to a change of the clocks.
fn any_moment(local: Zone, edit rng: random.Rng) -> Moment {
  moment = Moment.from_seconds(1_798_761_600) + 24h * rng.below(300)
  (local.next_change(moment) else moment) + 15m * (rng.below(25) - 12) * [1, 1, 97][rng.below(3)]
}

fn any_offset(edit rng: random.Rng) -> zone.Offset {
  zone.Offset { seconds: zone.OffsetSeconds(1800 * (rng.below(53) - 24)), name: "" }
}

fn length_of(period: Str) -> Duration { parse_period(period, london()).length() }

test "periods are as long as they really last" {
  expect length_of("2027-03-06 09:00..17:30") == 8h + 30m
  expect length_of("2027-03-06 22:00 .. 2027-03-07T06:00") == 8h
  expect length_of("2027-03-06 22:00..24:00") == 2h
  expect length_of("2027-03-06") == 24h
  expect length_of("2027-03-06..2027-03-07") == 48h
  expect length_of("2027-03-06 18:00..2027-03-06") == 6h
  expect length_of("9999-12-31") == 24h
}

test "a change of the clocks is allowed for" {
  expect length_of("2027-03-27 22:00..2027-03-28 06:00") == 7h
  expect length_of("2027-10-31") == 25h
  expect length_of("2027-10-31 01:30+01:00..01:30+00:00") == 1h
  expect length_of("2027-03-28 01:30..09:00") fails :skipped
  expect length_of("2027-10-31 01:30..09:00") fails :repeated
}

test "mistakes are refused" {
  expect length_of(each("", "Saturday", "2027-02-30", "2027-03-06 09:00")) fails :not_a_period
  expect length_of(each("2027-03-06 22:00..06:00", "2027-03-06 09:00..09:00")) fails :ends_too_soon
  expect parse_moment(
    each("2027-03-06", "09:00", "2027-03-06 09:00:30"),
    london(),
  ) fails :not_a_time
}

test "a time that's off the minute is refused, by however little" {
  zeros = "0".repeat(each(0..9))
  expect parse_moment("2027-03-06 09:00:00.{zeros}5", london()) fails :not_a_time
  expect parse_moment("2027-03-06 09:00:00.{zeros}0", london())
    == parse_moment("2027-03-06 09:00", london())
}

test "a range of times is never mistaken for some other time" (seed: u32) {
  var rng = random.new(seed)
  local = any_zone(edit rng)
  (first, second) = (any_moment(local, edit rng), any_moment(local, edit rng))
  for from in ["%F %R", "%FT%R", "%F %H"] {
    for to in ["-%R", " -%R", " - %R", "-%H", "-%H%M", "\u{2013}%R", "/%R", " to %R", " %R"] {
      read = parse_moment(local.format(from, first) + local.format(to, second), local) catch _ {
        continue
      }

      expect local.format(from, read) == local.format(from, first)
    }
  }
}

test "a time is read with its zone's own offset, or in full with any offset" (seed: u32) {
  var rng = random.new(seed)
  local = any_zone(edit rng)
  moment = any_moment(local, edit rng)
  expect parse_moment(local.format("%F %R%:z", moment), local) == moment
  expect parse_moment(any_offset(edit rng).format("%FT%T%:z", moment), local) == moment
}

test "leaving out the end's date doesn't change a period, on anyone's clock" (seed: u32) {
  var rng = random.new(seed)
  local = any_zone(edit rng)
  start = any_moment(local, edit rng)
  end = start + 15m * (1 + rng.below(48))
  for clock in [local.offset_at(start), any_offset(edit rng)] {
    if clock.format("%F", start) != clock.format("%F", end) { continue }
    from = clock.format("%FT%T%:z", start)
    expect parse_period("{from}..{clock.format("%T%:z", end)}", local) == Span { start, end }

    // With no offset either, the end is on the zone's clock, and so the start has to be too.
    if clock.seconds != local.offset_at(start).seconds {
      expect parse_period("{from}..{clock.format("%R", end)}", local) fails _
    } else if local.offset_at(end - 1h) == local.offset_at(end + 1h)
        and local.format("%F", start) == local.format("%F", end) {
      expect parse_period("{from}..{local.format("%R", end)}", local) == Span { start, end }
    }
  }
}

test "merging covers the same hours, in spans that don't touch" (periods: List<(u8, u8)>) {
  spans = periods.map(((start, length)) => hours(start % 30, start % 30 + 1 + length % 4))
  joined = merged(spans)
  for hour in 0..35 {
    moment = Moment.epoch() + 1h * hour
    expect joined.any(each => each.start <= moment < each.end)
      == spans.any(each => each.start <= moment < each.end)
  }

  expect every i in 1..joined.size { joined[i - 1].end < joined[i].start }
}

test "times are shown in the zone" {
  shown = ["2027-07-03 09:00..12:00", "2027-07-03 22:00Z..2027-07-04 06:00"].map(text => {
    format_span(parse_period(text, london()), london())
  })

  expect shown == ["Sat 2027-07-03 09:00 to 12:00", "Sat 2027-07-03 23:00 to Sun 2027-07-04 06:00"]
  expect format_length(25h + 5m) == "25:05"
}

test "a shift's printed times can only mean that shift" (seed: u32) {
  var rng = random.new(seed)
  local = any_zone(edit rng)
  start = any_moment(local, edit rng)
  shift = Span { start, end: start + 15m * (1 + rng.below([8, 200][rng.below(2)])) }
  words = format_span(shift, local).words().filter(word => not word[0].is_letter() or word == "to")
  expect parse_period(words.join(" ").replace("to", ".."), local) == shift
}

test "a time with its date reads back, and has an offset only if it needs one" (seed: u32) {
  var rng = random.new(seed)
  local = any_zone(edit rng)
  moment = any_moment(local, edit rng)
  (written, on_the_wall) = (format_with_date(moment, local), local.format("%F %R", moment))
  expect written.starts_with(on_the_wall) and parse_moment(written, local) == moment
  if written != on_the_wall { expect parse_moment(on_the_wall, local) fails :repeated }
}

test "a time with its date keeps any seconds that its zone gives it" {
  liberia = tzdata.load("Africa/Monrovia") else panic("that zone is built in")
  written = ["1971-03-06 09:00Z", "1971-03-06 09:00"].map(text => {
    format_with_date(parse_moment(text, liberia), liberia)
  })

  expect written == ["1971-03-06 08:15:30", "1971-03-06 09:00"]
}
