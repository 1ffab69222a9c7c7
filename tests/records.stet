// Makes the records that tests pair. It isn't a .tests file, so that test/'s script can use it too.

import pairing { Record }
import time { Date }

pub fn january(day: Int) -> Date { Date.of(2027, 1, day) else panic("January has that day") }

pub fn cents(id: Str, amount: Int) -> Record { Record(id).amount("cents", amount) }

// The day is in January 2027.
pub fn line(id: Str, customer: Str, amount: Int, day: Int = 1) -> Record {
  cents(id, amount).text("customer", customer).date("day", january(day))
}

// Customer A's records, which are numbered from 1.
pub fn numbered(prefix: Str, amounts: [Int], day: Int = 1) -> List<Record> {
  List.filled_by(amounts.size, at => line("{prefix}{at + 1}", "A", amounts[at], day))
}

pub fn invoices(amounts: [Int]) -> List<Record> { numbered("i", amounts) }

// They come a day after the invoices.
pub fn payments(amounts: [Int]) -> List<Record> { numbered("p", amounts, day: 2) }

// Two records that add up to 900, and then records of 10000.
pub fn large_pool(size: Int, prefix: Str = "i", customer: Str = "A") -> List<Record> {
  List.filled_by(
    size,
    at => line("{prefix}{(at + 1).zero_pad(2)}", customer, [300, 600].get(at) else 10_000),
  )
}
