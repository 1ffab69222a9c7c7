// Runs large inputs, and checks that each takes about as long as an easier one of the same size.
// Comparing two times keeps the check fair on a slow machine.

import pairing { Outcome, Pass, Record, amount_over, amount_within, days_within, pair }
import random
import time { Date }
import /tests/records { invoices, payments }

const size = 200_000

type Failed { what: Text }

Failed is Shown {
  fn text(self) -> Text { @what }
}

fn main() {
  amounts_that_are_usually_zero()
  residuals_of_readings_in_slots()
  listing_a_contest_of_combinations()
}

fn check(holds: Bool, what: Str) {
  if not holds { fail Failed { what } }
}

// Returns both outcomes, and fails if the harder pass takes many times as long.
fn compare(left: [Record], right: [Record], easier: Pass, harder: Pass) -> (Outcome, Outcome) {
  start = Clock.monotonic()
  first = pair(left, right, [easier])
  middle = Clock.monotonic()
  second = pair(left, right, [harder])
  (quick, slow) = (middle - start, Clock.monotonic() - middle)
  Console.print("{harder.name}: {slow}, against {quick}")
  check(slow < quick * 10, "{harder.name} is too slow")
  (first, second)
}

fn amounts_that_are_usually_zero() {
  extras: List<Text> = ["fee", "discount", "freight", "refund"]
  var rng = random.new(1)
  ledger = List.filled_by(size, at => {
    var record = Record("{at}")
      .amount("cents", rng.below(500_000))
      .date("day", Date.from_day_number(rng.below(365)))
    for field in extras {
      record = record.amount(field, if rng.below(100) == 0 { rng.below(100_000) } else { 0 })
    }

    record
  })

  name = "ledger"
  near = [amount_within("cents", 5), days_within("day", 1)]
  (equal, within) = compare(
    ledger,
    ledger,
    Pass { name, equal: extras, tolerances: near },
    Pass { name, tolerances: near + extras.map(field => amount_within(field, 0)) },
  )
  check(pairs_in(within) == pairs_in(equal), "the matches differ")
  check(contenders_in(within) == contenders_in(equal), "the contests differ")
  check(
    within.leftovers.left.is_empty() and within.leftovers.right.is_empty(),
    "some are left over",
  )
}

// The ids are random, since ids in the slots' order would sort the records for the search.
fn residuals_of_readings_in_slots() {
  extras: List<Text> = ["liters", "km", "cents"]
  var rng = random.new(1), slots = List<Record>(), readings = List<Record>()
  for at in 0..size {
    second = at * 60 + rng.below(60)
    var slot = Record("{rng.next()}").amount("from", at * 60).amount("to", at * 60 + 59)
    var reading = Record("{rng.next()}").amount("from", second).amount("to", second)
    for field in extras {
      slot = slot.amount(field, rng.below(100_000))
      reading = reading.amount(field, rng.below(100_000))
    }

    slots.push(slot)
    readings.push(reading)
  }

  (name, most) = ("slots", Int.max_value())
  inside = [amount_over("from", 0, most), amount_over("to", -most, 0)]
  (_, outcome) = compare(
    slots,
    readings,
    Pass { name, tolerances: inside },
    Pass { name, tolerances: inside + extras.map(field => amount_within(field, most)) },
  )
  own = List.filled_by(size, at => (slots[at].id, readings[at].id))
  check(pairs_in(outcome) == own.sorted(), "a slot isn't matched with its own reading")
  check(outcome.matches.all(found => found.residuals.size == 5), "a residual is missing")
}

fn listing_a_contest_of_combinations() {
  var rng = random.new(1)
  cents = List.filled_by(446, _ => 1_000 + rng.below(500_000))
  sums = List.filled_by(3_000, _ => rng.sample(cents, 2).sum())
  pass = Pass { name: "lump", tolerances: [amount_within("cents", 0)], left: :combined_up_to(2) }
  (left, right) = (invoices(cents), payments(sums))
  start = Clock.monotonic()
  [contest] = pair(left, right, [pass]).contests else panic("all are joined")
  middle = Clock.monotonic()
  (of_invoices, of_payments) = (contest.standings(:left), contest.standings(:right))
  (finding, listing) = (middle - start, Clock.monotonic() - middle)
  Console.print("listing: {listing}, against {finding}")
  check(listing < finding * 100, "listing is too slow")

  var by_sum = Map<Int, List<List<Text>>>()
  for b, second in cents {
    by_sum.get_or_insert(second, []).push([left[b].id])
    for a, first in cents[..b] {
      by_sum.get_or_insert(first + second, []).push([left[a].id, left[b].id].sorted())
    }
  }

  check(of_invoices.size == cents.size, "an invoice is missing")
  wanted = List.filled_by(sums.size, at => (right[at].id, by_sum[sums[at]].sorted()))
  check(
    of_payments.map(payment => (payment.ids[0], payment.candidates)) == wanted.sorted(),
    "a payment has the wrong candidates",
  )
}

fn pairs_in(outcome: Outcome) -> List<(Text, Text)> {
  outcome.matches.map(found => (found.left[0], found.right[0]))
}

fn contenders_in(outcome: Outcome) -> List<List<List<Text>>> {
  outcome.contests.flat_map(contest => [contest.left, contest.right])
}
