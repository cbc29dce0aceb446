// The sets have numbers. The first nine are the tour, and a date such as 20270108 is that day's.
import time { Date }

pub type SetNumber = Int where 1 <= it <= 99_999_999

pub const titles: List<Text> = [
  "Sound Check", "Garage Days", "The B-Side", "Difficult Second Album", "Musical Differences",
  "The Solo Years", "Lost Tapes", "Farewell Tour", "Encore",
]

pub fn parse(text: Str) -> SetNumber? { SetNumber.of(try text.to_int()) }

pub fn of_day(day: Date) -> SetNumber { Int(day.year) * 10_000 + Int(day.month) * 100 + day.day }

pub fn title(number: SetNumber) -> Text {
  if titles.get(number - 1) is some(name) { return "Set {number}: {name}" }
  match Date.of(number / 10_000, number / 100 % 100, number % 100) {
    some(day) if day.year >= 2000 => "The set for {day}"
    else => "Set {number}"
  }
}

// The next stop on the tour, if there is one.
pub fn after(number: SetNumber) -> SetNumber? {
  if number < titles.size { number + 1 } else { none }
}

expect title(9) == "Set 9: Encore"
expect title(10_101) == "Set 10101"
expect title(of_day(Date { year: 2027, month: 1, day: 8 })) == "The set for 2027-01-08"
expect after(8) == 9 and after(9) is none
expect parse(each("", "0", "-3", "two", "100000000")) is none
