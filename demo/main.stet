// A program that uses the package. It pairs a shop's orders with the deliveries that came.

import csv
import pairing { Outcome, Pass, Record, amount_within, days_later, pair }
import time { Date }

type Usd = Decimal(2)

data Line { id: Text, supplier: Text, reference: Text, day: Date, total: Usd }
Line is csv.Csv

const orders = """
  id,supplier,reference,day,total
  o1,Acme,PO-1,2027-01-04,120.00
  o2,Acme,PO-2,2027-01-04,300.00
  o3,Birch,PO-3,2027-01-05,45.50
  o4,Cole,PO-4,2027-01-05,80.00
  o5,Cole,PO-5,2027-01-06,80.00
  o6,Dunn,PO-6,2027-01-06,15.00
  """

const deliveries = """
  id,supplier,reference,day,total
  d1,Acme,PO-1,2027-01-06,120.00
  d2,Acme,PO-2,2027-01-06,200.00
  d3,Acme,PO-2,2027-01-08,100.00
  d4,Birch,,2027-01-07,45.25
  d5,Cole,,2027-01-07,80.00
  d6,Elm,,2027-01-07,9.99
  """

const passes: List<Pass> = [
  Pass { name: "exact", equal: ["supplier", "reference"], tolerances: [amount_within("total", 0)] },
  Pass {
    name: "split delivery",
    equal: ["supplier", "reference"],
    tolerances: [amount_within("total", 0)],
    right: :totaled,
  },
  Pass {
    name: "close enough",
    equal: ["supplier"],
    tolerances: [amount_within("total", 50), days_later("day", 0, 5)],
  },
]

fn records(text: Str) -> List<Record> {
  csv.decode<Line>(text, ',').map(
    line => Record(line.id)
      .text("supplier", line.supplier)
      .text("reference", line.reference)
      .date("day", line.day)
      .amount("total", line.total.units)
  )
}

fn print(outcome: Outcome) {
  for found in outcome.matches {
    difference = Usd.units(found.residual("total") else panic("each pass compares totals"))
    Console.print(
      "{found.pass}: {group(found.left)} with {group(found.right)}, off by {difference}"
    )
  }

  for contest in outcome.contests {
    left = contest.left.map(group).join(" or ")
    right = contest.right.map(group).join(" or ")
    Console.print("{contest.pass}: can't tell whether {left} goes with {right}")
  }

  Console.print("not delivered: {outcome.leftovers.left.join(", ")}")
  Console.print("not ordered: {outcome.leftovers.right.join(", ")}")
}

fn group(ids: [Text]) -> Text { ids.join(" + ") }

fn main() { print(pair(records(orders), records(deliveries), passes)) }
