// Which cake is served on a day, and which one an address asks for.
import time { Date }
import ./baker { CakeNumber, Order, Tin }

// Cake number 1 is the cake of the day on this date.
const opening_day = Date { year: 2027, month: 1, day: 1 }

// Surprises come from numbers that won't be a day's cake for centuries.
const first_surprise = 100_000

pub fn number_on(day: Date) -> CakeNumber {
  CakeNumber.of(day.day_number() - opening_day.day_number() + 1) else 1
}

pub fn following(number: CakeNumber) -> CakeNumber { CakeNumber.of(number + 1) else 1 }

pub fn surprise() -> CakeNumber { first_surprise + Random.below(1_000_000 - first_surprise) }

// Any part that's missing or makes no sense is taken from today's classic cake.
pub fn read_order(tin: Text?, number: Text?, today: CakeNumber) -> Order {
  Order {
    tin: Tin.from_name(tin else "") else :classic,
    number: CakeNumber.of((number else "").to_int() else 0) else today,
  }
}

expect number_on(Date { year: 2027, month: 2, day: 3 }) == 34
expect number_on(Date { year: 1999, month: 2, day: 3 }) == 1
expect following(7) == 8 and following(999_999) == 1
expect read_order("grand", "12", 8) == Order { tin: :grand, number: 12 }
expect read_order("huge", "-3", 8) == Order { tin: :classic, number: 8 }
expect read_order(none, "1000000", 8) == Order { tin: :classic, number: 8 }
