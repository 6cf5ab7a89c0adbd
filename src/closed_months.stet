// Which months are closed, which closes next, and the day that a change counts from.
part of state

pub fn State.reports_awaiting_judgment(self, month: YearMonth) -> Int {
  @live_jobs()
    .count(((_, job)) => job.status is :reported(report) and report.done_on.year_month() == month)
}

pub fn State.opening_month(self) -> YearMonth {
  first_day = @residents.all().values().map(resident => resident.moved_in).min()
    else panic("a house has a steward")
  first_day.year_month()
}

pub fn State.is_closed(self, month: YearMonth) -> Bool { @closed_months.has(month) }

pub fn State.last_closed_month(self) -> YearMonth? {
  claim if result is some(last) { @closed_months.row(last) is not none }
  claim every month: YearMonth {
    if @closed_months.row(month) is not none { result is some(last) and month <= last }
  }

  @closed_months.all().keys().max()
}

pub fn State.next_month_to_close(self) -> YearMonth {
  calendar.month_after(@last_closed_month() else return @opening_month())
}

pub fn State.is_after_closed_months(self, day: Date) -> Bool {
  not (@last_closed_month() is some(closed) and day.year_month() <= closed)
}

// The day that a report, a move or a new pool counts from. That's today, unless the house's date
// has gone back past the end of a closed month.
pub fn State.day_to_record(self, today: Date) -> Date {
  claim result >= today and @is_after_closed_months(result)
  claim if @is_after_closed_months(today) {
    result == today
  } else {
    result.day == 1 and @last_closed_month()?.months_until(result.year_month()) == some(1)
  }

  closed = @last_closed_month() else return today
  max(today, calendar.month_after(closed).first_day())
}

// The month that work counts in if it's done today.
pub fn State.working_month(self, now: Now) -> YearMonth { @day_to_record(now.day).year_month() }
