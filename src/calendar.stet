// The house's days and months, which begin at midnight in its own time zone.
import settings
import time { Date, YearMonth }
import tzdata
import zone
import server/http

pub type Calendar { local: zone.Zone }

pub fn from_settings() -> Calendar {
  name = Env.get("TIME_ZONE") else "UTC"
  in_zone(name) else fail settings.invalid("TIME_ZONE", "it isn't a name such as Europe/Berlin")
}

pub fn in_zone(name: Str) -> Calendar? { Calendar { local: try tzdata.load(name) } }

// The calendar that main has provided.
pub fn of_house() -> Calendar { settings.Given<Calendar>.get() }

pub fn Calendar.day_of(self, moment: Moment) -> Date { @local.to_local(moment).date }

pub fn Calendar.start_of(self, day: Date) -> Moment { @local.start_of_day(day) }

// A moment, and the house's day that it falls on.
pub data Now { moment: Moment, day: Date }

pub fn now_at(moment: Moment) -> Now { Now { moment, day: of_house().day_of(moment) } }

pub fn today() -> Date { of_house().day_of(Clock.now()) }

pub fn days_after(day: Date, count: Int) -> Date {
  day.plus_days(count) else panic("the clock is nowhere near the year 9999")
}

pub const first_month = YearMonth { year: 0, month: 1 }

pub spec fn number_of(month: YearMonth) -> Int { month.year * 12 + month.month - 1 }

pub spec fn month_before(month: YearMonth) -> YearMonth {
  claim if month > first_month { number_of(result) == number_of(month) - 1 }

  month.plus_months(-1) else month
}

pub fn month_after(month: YearMonth) -> YearMonth {
  claim number_of(result) == number_of(month) + 1

  month.plus_months(1) else panic("that's never asked of the last month of 9999")
}

pub fn days_of(month: YearMonth) -> List<Date> {
  claim result.size == time.days_in_month(month.year, month.month)
  claim every at, day in result { day.year_month() == month and day.day == at + 1 }

  month.first_day().through(month.last_day())
}

// The query ?month=2027-03.
pub data WhichMonth is http.Query { month: YearMonth? }

pub fn WhichMonth.or_current(self) -> YearMonth { @month else today().year_month() }

test "a day ends at the house's midnight" {
  berlin = in_zone("Europe/Berlin") else panic("that's a zone")
  midnight = time.parse("2027-03-31T22:00:00Z") else panic("that's a time")
  expect "{berlin.day_of(midnight - 1ms)}" == "2027-03-31"
  expect "{berlin.day_of(midnight)}" == "2027-04-01"
}

expect in_zone("Middle/Earth") is none
