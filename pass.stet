// The rules by which records are paired.

part of pairing

// One rule. A left record and a right one are candidates for each other if they meet all of it. A
// record sits out any pass that names a field in which it's blank, and so does the rest of its
// totaled group. One that's blank in a field that it would be grouped by has no group.
pub data Pass {
  // The outcome refers to the pass by this name.
  name: Text,
  // The fields that must be equal.
  equal: List<Text> = [],
  // The amounts and dates that must be close. A match reports a residual for each.
  tolerances: List<Tolerance> = [],
  // Whether each list's records are grouped and totaled before they're compared.
  left: Grouping = :singly,
  right: Grouping = :singly,
  // Records of either list that are under it sit the pass out, unless they're totaled with one that
  // isn't.
  floor: Floor? = none,
}

// A record is under the floor if its own amount in the field is nearer to zero than `units` is.
pub data Floor { field: Text, units: Int }

// A totaled group is compared as a whole. It may have just one record, but it's never split up.
pub type Grouping =
  // Each record stands alone.
  | singly
  // The records that agree on the pass's equal fields form a group.
  | totaled
  // They also have to agree on these fields, which only this list needs to have.
  | totaled_by(List<Text>)
  // Any 1 to this many of the records that agree on the equal fields can be totaled, but they're
  // matched only if there's no other way.
  | combined_up_to(Int)

fn Pass.grouping(self, side: Side) -> read Grouping {
  match side {
    :left => @left
    :right => @right
  }
}

// The fields on which the records of one group agree.
fn Pass.group_fields(self, side: Side) -> List<Text> {
  match @grouping(side) {
    :singly | :totaled | :combined_up_to(_) => @equal
    :totaled_by(fields) => @equal + fields
  }
}

fn Pass.tolerance_fields(self) -> List<Text> { @tolerances.map(tolerance => tolerance.field) }

// Every field that the pass reads from this side's records.
fn Pass.fields(self, side: Side) -> List<Text> {
  claim result == named_fields(self, side)

  @group_fields(side) + @tolerance_fields()
}

fn Record.is_under_floor_of(self, pass: Pass) -> Bool {
  claim result == is_under_floor(self, pass)

  floor = pass.floor else return false
  @fields.get(floor.field) is some(:amount(units)) and -i128(floor.units) < units < floor.units
}
