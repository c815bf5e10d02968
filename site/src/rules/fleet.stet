// What the fleet manager tells the page: the phones, the waves and the assumptions.
import ./days { Day, EnteredDay, Span }

pub const max_calendar_days = 4 * 365 + 1

pub type Money = Decimal(2)
pub type Price = Money where 0 <= it <= 100_000, "must be from 0 to 100,000"
pub type Budget = Money where 0 <= it <= 1_000_000_000, "must be from 0 to a billion"
pub type Count = Int where 1 <= it <= 100_000, "must be from 1 to 100,000"
pub type SpareCount = Int where 0 <= it <= 100_000, "must be from 0 to 100,000"
pub type Percent = Int where 0 <= it <= 100, "must be from 0 to 100"
pub type DailyLimit = Int where 1 <= it <= 1000, "must be from 1 to 1,000"
pub type WipeDays = Int where 0 <= it <= 365, "must be from 0 to 365"
pub type Name = Text where not it.is_blank() and it.size <= 120, "must be a short name"

pub table Currency | code: Str {
  usd              | "USD"
  eur              | "EUR"
  gbp              | "GBP"
}

// Phones of one model that were bought together, for one department.
pub data Batch {
  key id: Int,
  model: Name,
  department: Name,
  count: Count,
  contract_end: EnteredDay,  // Leaving the contract is free from this day on.
  support_end: EnteredDay,  // This is the last day that has security updates.
  monthly_fee: Price,  // Leaving early costs this much for each phone and each month that's left.
  new_price: Price,
  usable_percent: Percent,         // This many returns are in a fit state to become spares.
  spares_in_hand: SpareCount = 0,  // These are wiped and usable, and aren't part of `count`.
}

// A wave asks for `size` of a department's phones to be replaced, and doesn't say which.
pub data Wave { key id: Int, department: Text, span: Span, size: Count }

pub data Settings {
  first_day: EnteredDay,
  last_day: EnteredDay,
  daily_limit: DailyLimit = 4,
  wipe_days: WipeDays = 7,
  spare_target: SpareCount = 0,
  daily_risk: Price = 1.00,  // This is the price that's put on one phone's day without updates.
  quarterly_budget: Budget? = none,
  currency: Currency = :usd,
} where 0 <= last_day - first_day < max_calendar_days

pub fn Settings.calendar(self) -> Span {
  claim result.first == @first_day and result.last == @last_day

  Span { first: @first_day, last: @last_day }
}

// Batches are replaced in the order of this key.
pub fn Batch.urgency(self) -> (Day, Day) { (@support_end, @contract_end) }

// This compares the keys without building them, which saves time in the schedule's innermost loop.
pub fn Batch.is_more_urgent_than(self, other: Batch) -> Bool {
  claim result == (@urgency() < other.urgency())

  if @support_end == other.support_end {
    @contract_end < other.contract_end
  } else {
    @support_end < other.support_end
  }
}

pub fn Batch.is_supported(self, day: Day) -> Bool { day <= @support_end }

pub spec fn are_same_but_for_spares(a: [Batch], b: [Batch]) -> Bool {
  a.size == b.size and every index, it in a {
    b[index] == Batch { ..it, spares_in_hand: b[index].spares_in_hand }
  }
}

pub fn Wave.has_begun(self, today: Day) -> Bool { @span.first < today }

pub fn Wave.clashes_with(self, other: Wave) -> Bool {
  spec shared_days = min(@span.last, other.span.last) - max(@span.first, other.span.first) + 1
  claim result == (@department == other.department and shared_days > 0)

  @department == other.department and @span.overlaps(other.span)
}
