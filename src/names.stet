// The order of topics, classes and pupils' names.

pub fn distinct_names(names: [Str]) -> List<Text> {
  claim every name in names { result.has(name) }

  Set.of(names).keys().map(name => Text(name)).sorted_by(name => natural_key(name))
}

// Where each name comes in that order.
pub fn ranks(names: [Str]) -> Map<Text, Size> {
  var found = Map<Text, Size>()
  for rank, name in distinct_names(names) { found[name] = rank }
  found
}

// Sorts Grade 4 before Grade 10, by putting the length of each number in front of it.
fn natural_key(name: Str) -> List<Int> {
  var key = List<Int>()
  for run in name.bytes.chunks_by(byte => byte.is_digit()) {
    if run[0].is_digit() { key.extend([0, run.size]) }
    for byte in run { key.push(byte.lower_ascii()) }
  }

  key
}

expect distinct_names(["Grade 10", "grade 4B", "Grade 4A", "Grade 10", ""])
  == ["", "Grade 4A", "grade 4B", "Grade 10"]
