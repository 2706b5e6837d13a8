// Reads and writes times as they're shown on the wall. They become instants in the roster's time
// zone, so that rest and hours are right across a change of the clocks.
import time
import zone { ParsedTime, Zone }
import ./problem { Span }

pub table TimeError | message: Str {
  not_a_time        | "should be a date and time such as 2027-03-06 09:00"
  not_a_period      | "should be a date, or a period such as 2027-03-06 09:00..17:00"
  dashed            | "has a dash that could be a range or another zone's offset, so give just one time"
  needs_offset      | "needs an offset at its end, since the start has another zone's"
  skipped           | "has a time that doesn't exist, since the clocks go forward then"
  repeated          | "has a time that happens twice, so add its offset, as in 2027-10-31 01:30+01:00"
  ends_too_soon     | "has to end after it starts"
}

pub fn parse_moment(text: Str, local: Zone) -> Moment {
  parsed = zone.parse_iso8601(text) else fail TimeError.not_a_time
  clock = parsed.local_time().time
  is_on_the_minute = clock.second == 0 and clock.ms == 0 and parsed.extra_nanos == 0
  if not text.has(':') or not is_on_the_minute { fail TimeError.not_a_time }
  if looks_like_a_range(text) and is_from_another_zone(parsed, local) { fail TimeError.dashed }
  match parsed.moment_in(local) {
    :unique(moment) => moment
    :ambiguous(_, _) => fail TimeError.repeated
    :skipped(_, _) => fail TimeError.skipped
  }
}

fn is_from_another_zone(parsed: ParsedTime, local: Zone) -> Bool {
  parsed.offset is some(offset)
    and parsed.moment_in(local) is :unique(moment)
    and offset != local.offset_at(moment).seconds
}

// In ISO 8601, 09:00-17:00 is one time, 17 hours behind UTC. Programs that mean that write seconds.
fn looks_like_a_range(text: Str) -> Bool {
  (before, some(_)) = text.cut_last('-') else return false
  before.size > "2027-03-06".size and before.count(":") < 2
}

// An end that's only a time of day is on the date that's written in `start`, which may not be the
// start's date in the zone.
pub fn parse_end(text: Str, start: Str, local: Zone) -> Moment {
  has_date = text.get(2) != ':'
  if has_date { return parse_moment(text, local) }

  from = zone.parse_iso8601(start) else panic("the start is read first")
  in_full = "{from.local_time().date} {text}"
  end = zone.parse_iso8601(in_full) else fail TimeError.not_a_time
  if end.offset is none and is_from_another_zone(from, local) { fail TimeError.needs_offset }
  parse_moment(in_full, local)
}

pub fn span(start: Moment, end: Moment) -> Span {
  if end <= start { fail TimeError.ends_too_soon }
  Span { start, end }
}

// Reads FROM..TO, or one date. A date with no time stands for that whole day.
pub fn parse_period(text: Str, local: Zone) -> Span {
  (before, after) = text.cut_text("..")
  (from, to) = (before.trim(), (after else before).trim())
  if after is none and time.Date.parse(from) is none { fail TimeError.not_a_period }
  start = if time.Date.parse(from) is some(day) {
    local.start_of_day(day)
  } else {
    parse_moment(from, local)
  }

  end = if time.Date.parse(to) is some(day) {
    end_of_day(day, local)
  } else {
    parse_end(to, from, local)
  }

  span(start, end)
}

fn end_of_day(day: time.Date, local: Zone) -> Moment {
  // The calendar's last day has no next one.
  if day.plus_days(1) is some(next) {
    local.start_of_day(next)
  } else {
    local.start_of_day(day) + 24h
  }
}

pub spec fn covers(spans: [Span], moment: Moment) -> Bool {
  any each in spans { each.start <= moment < each.end }
}

spec fn has_gaps_between(spans: [Span]) -> Bool {
  every j in 0..spans.size {
    every i in 0..j { spans[i].end < spans[j].start }
  }
}

// Joins spans that touch or overlap, so that a shift can run from one into the next.
pub fn merged(spans: [Span]) -> List<Span> {
  claim every moment: Moment { covers(result, moment) == covers(spans, moment) }
  claim has_gaps_between(result)

  var joined = List<Span>()
  in_order = spans.sorted_by(each => each.start)
  for at, next in in_order {
    invariant every moment: Moment { covers(joined, moment) == covers(in_order[..at], moment) }

    if joined.last() is some(last) and next.start <= last.end {
      joined[joined.size - 1] = Span { start: last.start, end: max(last.end, next.end) }
    } else {
      joined.push(next)
    }
  }

  joined
}

// The rule on availability looks for one span that holds the whole shift. After merging, there's
// one exactly when the periods that were given leave out no moment of it.
pub proof fn nobody_is_available_in_a_gap(periods: [Span], shift: Span) {
  claim (any each in merged(periods) { each.start <= shift.start and shift.end <= each.end })
    == every moment: Moment {
      if shift.start <= moment < shift.end { covers(periods, moment) }
    }
}

pub fn format_span(shown: Span, local: Zone) -> Text {
  is_one_day = local.to_local(shown.start).date == local.to_local(shown.end).date
  end = format_moment(if is_one_day { "%H:%M" } else { "%a %Y-%m-%d %H:%M" }, shown.end, local)
  "{format_moment("%a %Y-%m-%d %H:%M", shown.start, local)} to {end}"
}

// A time only has seconds if its zone's offset does, as Liberia's did until 1972.
pub fn format_with_date(moment: Moment, local: Zone) -> Text {
  has_seconds = local.to_local(moment).time.second != 0
  format_moment(if has_seconds { "%Y-%m-%d %H:%M:%S" } else { "%Y-%m-%d %H:%M" }, moment, local)
}

// A time that happens twice gets its offset, as it has to in the files.
fn format_moment(pattern: Str, moment: Moment, local: Zone) -> Text {
  happens_twice = local.to_moment(local.to_local(moment)) is :ambiguous(_, _)
  local.format(if happens_twice { "{pattern}%:z" } else { pattern }, moment)
}

pub fn format_length(length: Duration) -> Text {
  minutes = length / 1m
  "{minutes / 60}:{(minutes % 60).zero_pad(2)}"
}
