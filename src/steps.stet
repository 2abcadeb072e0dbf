// Numbers the time steps of one frequency in one calendar, from the start of the year 0.
import ./calendars { Calendar, Date }
import ./names { Frequency, MinuteOfDay, Stamp }
import ./spans { Span }

const minutes_per_day = 24 * 60

// A step that's shorter than a day is the part of the day that its stamp falls in. So a
// three-hourly stamp of 01:30 is the same step as one of 00:00.
pub data Axis { calendar: read Calendar, frequency: Frequency }

// What a step is, for claims. These go by the calendar's kind, and use none of the code's tables.
pub spec fn Axis.has(self, stamp: Stamp) -> Bool { @calendar.kind.has(stamp.date) }

pub spec fn Axis.steps_before(self, stamp: Stamp) -> Int {
  (days, hours) = (@calendar.kind.days_before(stamp.date), stamp.minute / 60)
  match @frequency {
    :yearly => stamp.date.year
    :monthly => stamp.date.year * 12 + stamp.date.month - 1
    :daily => days
    :six_hourly => days * 4 + hours / 6
    :three_hourly => days * 8 + hours / 3
    :hourly => days * 24 + hours
  }
}

pub spec fn Axis.minutes_into_step(self, stamp: Stamp) -> Int {
  match @frequency {
    :yearly | :monthly => 0
    :daily => stamp.minute
    :six_hourly => stamp.minute % 360
    :three_hourly => stamp.minute % 180
    :hourly => stamp.minute % 60
  }
}

// Both stamps exist, and the last is a whole number of steps after the first, or the same step.
pub spec fn Axis.can_span(self, first: Stamp, last: Stamp) -> Bool {
  @has(first)
    and @has(last)
    and @minutes_into_step(first) == @minutes_into_step(last)
    and @steps_before(first) <= @steps_before(last)
}

pub spec fn Axis.is_span_of(self, span: Span, first: Stamp, last: Stamp) -> Bool {
  span.start == @steps_before(first) and span.end == @steps_before(last) + 1
}

type StepLength = year | month | minutes(Int)

table step_length(frequency: Frequency) -> StepLength {
  :yearly       => :year
  :monthly      => :month
  :daily        => :minutes(minutes_per_day)
  :six_hourly   => :minutes(6 * 60)
  :three_hourly => :minutes(3 * 60)
  :hourly       => :minutes(60)
}

// Whether the length of a month makes any difference to the steps.
pub fn counts_days(frequency: Frequency) -> Bool { step_length(frequency) is :minutes(_) }

fn Axis.step_at(self, stamp: Stamp) -> Int {
  require @calendar.has(stamp.date)
  claim result == @steps_before(stamp)

  match step_length(@frequency) {
    :year => stamp.date.year
    :month => stamp.date.month_number()
    :minutes(length) => (@calendar.day_number(stamp.date) * minutes_per_day + stamp.minute) / length
  }
}

// Returns how many minutes into its step a stamp is.
pub fn Axis.offset_of(self, stamp: Stamp) -> Int {
  claim result == @minutes_into_step(stamp)

  if step_length(@frequency) is :minutes(length) { stamp.minute % length } else { 0 }
}

// The reasons why a file's two stamps give no span of steps.
pub type Fault = no_such_date(Date) | ends_before_start | partial_step

// Returns the steps from `first` through `last`.
pub fn Axis.span_of(self, first: Stamp, last: Stamp) -> Span {
  claim succeeds == @can_span(first, last)
  claim if succeeds { @is_span_of(result, first, last) }

  if not @calendar.has(first.date) { fail Fault.no_such_date(first.date) }
  if not @calendar.has(last.date) { fail Fault.no_such_date(last.date) }
  if @offset_of(first) != @offset_of(last) { fail Fault.partial_step }

  (first_step, last_step) = (@step_at(first), @step_at(last))
  if last_step < first_step { fail Fault.ends_before_start }
  Span { start: first_step, end: last_step + 1 }
}

// The span has every step that falls on one of the period's days, and it starts and ends with one.
pub spec fn Axis.is_period(self, span: Span, first: Date, last: Date) -> Bool {
  (every stamp: Stamp {
    if @falls_in(stamp, first, last) { span.has(@steps_before(stamp)) }
  })
    and (span.start == span.end
      or (@touches(span.start, first, last) and @touches(span.end - 1, first, last)))
}

pub spec fn Axis.falls_in(self, stamp: Stamp, first: Date, last: Date) -> Bool {
  @has(stamp) and first <= stamp.date and stamp.date <= last
}

spec fn Axis.touches(self, step: Int, first: Date, last: Date) -> Bool {
  any stamp: Stamp {
    @falls_in(stamp, first, last) and @steps_before(stamp) == step
  }
}

// Returns the steps that have any of this calendar's days from `first` through `last`.
pub fn Axis.steps_between(self, first: Date, last: Date) -> Span {
  claim @is_period(result, first, last)

  days = @calendar.days_between(first, last)
  if days.count() == 0 { return Span { start: 0, end: 0 } }

  opening = Stamp { date: @calendar.date_of(days.start), minute: 0 }
  closing = Stamp { date: @calendar.date_of(days.end - 1), minute: minutes_per_day - 1 }
  Span { start: @step_at(opening), end: @step_at(closing) + 1 }
}

// `text` is how a time that's `offset` minutes into this step is printed.
pub spec fn Axis.is_label(self, text: Str, step: Int, offset: Int) -> Bool {
  any stamp: Stamp {
    @has(stamp)
      and @steps_before(stamp) == step
      and @minutes_into_step(stamp) == offset
      and text == written(stamp, @frequency)
  }
}

spec fn written(stamp: Stamp, frequency: Frequency) -> [u8] {
  year = zero_padded(stamp.date.year, 4)
  month = year + "-" + zero_padded(stamp.date.month, 2)
  day = month + "-" + zero_padded(stamp.date.day, 2)
  match frequency {
    :yearly => year
    :monthly => month
    :daily => day
    else => day + "T" + zero_padded(stamp.minute / 60, 2) + ":" + zero_padded(stamp.minute % 60, 2)
  }
}

// Writes the time that's `offset` minutes into a step, as precisely as a file name would.
pub fn Axis.label(self, step: Int, offset: Int = 0) -> Text {
  proved require @is_offset(offset)
  claim @is_label(result, step, offset)

  write_stamp(@stamp_in(step, offset), @frequency)
}

pub spec fn Axis.is_offset(self, offset: Int) -> Bool {
  offset == 0 or any stamp: Stamp { @minutes_into_step(stamp) == offset }
}

fn Axis.stamp_in(self, step: Int, offset: Int) -> Stamp {
  require step >= 0
  proved require @is_offset(offset)
  claim @has(result) and @steps_before(result) == step and @minutes_into_step(result) == offset

  match step_length(@frequency) {
    :year => Stamp { date: Date { year: step, month: 1, day: 1 }, minute: 0 }
    :month => Stamp { date: Date { year: step / 12, month: step % 12 + 1, day: 1 }, minute: 0 }
    :minutes(length) => {
      minutes = step * length + offset
      Stamp {
        date: @calendar.date_of(minutes / minutes_per_day),
        minute: minutes % minutes_per_day,
      }
    }
  }
}

fn write_stamp(stamp: Stamp, frequency: Frequency) -> Text {
  claim result == written(stamp, frequency)

  match frequency {
    :yearly => stamp.date.year.zero_pad(4)
    :monthly => "{stamp.date.year.zero_pad(4)}-{stamp.date.month.zero_pad(2)}"
    :daily => stamp.date.text()
    :six_hourly | :three_hourly | :hourly => "{stamp.date.text()}T{clock_time(stamp.minute)}"
  }
}

fn clock_time(minute: MinuteOfDay) -> Text {
  "{(minute / 60).zero_pad(2)}:{(minute % 60).zero_pad(2)}"
}
