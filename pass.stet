// The rules by which records are paired.

part of pairing

// One rule. A left record and a right one are candidates for each other if they meet all of it. A
// record sits out any pass that names a field in which it's blank.
pub data Pass {
  // The outcome refers to the pass by this name.
  name: Text,
  // The fields that must be equal.
  equal: List<Text> = [],
}
