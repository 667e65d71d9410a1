// Returns the id of the suggested question. Each row is an id, a topic and a question.
fn suggested(rows: [Str], first: Slip, second: Slip, answered: [Text] = []) -> Text? {
  bank = Bank.read("id,topic,question\n{rows.join("\n")}")
  sums = answered.map(id => Sum.read(bank.entries[id].text))
  suggest(bank, first, second, Audience { topic: "Ours", answered_sums: Set.of(sums) })?.entry.id
}

fn for_subtraction(rows: [Str], answered: [Text] = []) -> Text? {
  suggested(rows, :smaller_from_larger, :zero_minus_digit, answered)
}

test "a question on which the slips agree is never suggested" {
  expect for_subtraction(["Same,Ours,50 - 38", "Right,Ours,58 - 32"]) is none
  expect for_subtraction(["Same,Ours,50 - 38", "Apart,Ours,52 - 38"]) == "Apart"
}

test "answers that only look different don't tell slips apart" {
  // These give 0/6 and 0/12.
  expect suggested(["Q,Ours,1/4 - 1/6"], :keeps_larger_bottom, :keeps_old_tops) is none
}

test "both slips have to apply to the question" {
  expect for_subtraction(["Add,Ours,47 + 38", "Story,Ours,Two cows"]) is none
  expect suggested(["Q,Ours,47 × 6"], :adds_instead, :smaller_from_larger) is none
  expect for_subtraction([]) is none
}

test "the best question is new, on the topic, wrong under both slips and short, in that order" {
  rows: List<Str> = [
    "Other,Theirs,820 - 158",
    "Weak,Ours,52 - 38",
    "Long,Ours,6620 - 158",
    "Best,Ours,620 - 158",
  ]
  expect for_subtraction(rows) == "Best"
  expect for_subtraction(rows, ["Best"]) == "Long"
  expect for_subtraction(rows, ["Best", "Long"]) == "Weak"
  expect for_subtraction(rows, ["Best", "Long", "Weak"]) == "Other"
  expect for_subtraction(rows, ["Best", "Long", "Weak", "Other"]) == "Best"
}

test "a tie goes to the earlier question" {
  expect for_subtraction(["Z,Ours,52 - 38", "A,Ours,62 - 38"]) == "Z"
}

test "a question that gives one slip no chance still tells it from another" {
  // These both give 2/6 for 1/2 + 1/3, but 3/5 and 3/25 here.
  expect suggested(["Q,Ours,1/5 + 2/5"], :keeps_old_tops, :multiplies_bottoms_only) == "Q"
}
