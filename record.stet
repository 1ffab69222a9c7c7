// The records that are paired, and the values in their fields.

part of pairing

// An amount is a whole number of its field's smallest unit, such as cents or grams. Write `:blank`
// for a value that isn't known.
pub type Value = text(Text) | amount(Int) | date(Date) | blank

pub type Kind = text | amount | date

// The id names the record in the outcome, so no two records in one list may share it.
pub data Record { id: Text, fields: Map<Text, Value> }

// Makes a record with no fields, as in `Record("o1").text("item", "tea").amount("cents", 450)`.
pub fn Record.new(take id: Text) -> Record {
  claim result.id == old id and result.fields.is_empty()

  Record { id, fields: Map() }
}

// Returns the record with this field set to a text.
pub fn Record.text(take self, field: Str, text: Str) -> Record {
  claim result.is_change_of(old self, field, :text(text))

  @set(field, :text(text))
}

// Returns the record with this field set to an amount. For a Decimal, pass its `units`.
pub fn Record.amount(take self, field: Str, units: Int) -> Record {
  claim result.is_change_of(old self, field, :amount(units))

  @set(field, :amount(units))
}

// Returns the record with this field set to a date.
pub fn Record.date(take self, field: Str, date: Date) -> Record {
  claim result.is_change_of(old self, field, :date(date))

  @set(field, :date(date))
}

// Returns the record with this field marked as not known.
pub fn Record.blank(take self, field: Str) -> Record {
  claim result.is_change_of(old self, field, :blank)

  @set(field, :blank)
}

fn Record.set(take self, field: Str, take value: Value) -> Record {
  var record = take self
  record.fields[field] = value
  record
}

// Whether the field has this value, and the id and the other fields are as they were.
pub spec fn Record.is_change_of(self, before: Record, field: Str, value: Value) -> Bool {
  @id == before.id and @fields.get(field) == value and every other: Text {
    other == field or @fields.get(other) == before.fields.get(other)
  }
}

// Returns none for a blank. An empty text counts as one, or else two records would be paired
// because neither has a reference.
fn Value.kind(self) -> Kind? {
  match self {
    :text(text) => if text.is_empty() { none } else { :text }
    :amount(_) => :amount
    :date(_) => :date
    :blank => none
  }
}

fn Record.value(self, field: Str) -> read Value {
  from self

  proved require @fields.has(field)

  @fields.get(field) else never
}

// An amount's units, or a date's day number.
fn Record.number(self, field: Str) -> Int {
  proved require has_number(self, field)

  match @value(field) {
    :amount(units) => units
    :date(date) => date.day_number()
    :text(_) | :blank => never
  }
}

fn ids_of(records: [read Record]) -> List<Text> {
  claim every id: Text { result.count_of(id) == count_id(records, id) }

  records.map(record => record.id)
}
