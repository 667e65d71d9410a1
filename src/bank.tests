test "a bank is read as a spreadsheet exports it" {
  bank = Bank.read(
    "\u{feff}Question, ID ,Topic,Author\r\n47 + 38, A1 ,Addition,Jo\r\n,,,\r\nTwo cows,W1,,Jo\r\n"
  )
  expect bank.entries.keys() == ["A1", "W1"]
  expect bank.entries["A1"]
    == Entry { id: "A1", topic: "Addition", text: "47 + 38", content: :workable(Sum.read("47+38")) }

  expect bank.entries["W1"].content == :unworkable(:not_a_sum)
}

fn refusal(text: Str) -> Text {
  _ = Bank.read(text) catch e { return e.message }
  "it was accepted"
}

test "a bank that can't be trusted is refused" {
  expect refusal("id,topic,question\nA1,,1+1\nA1,,2+2\n") == "two questions have the id A1"
  expect refusal("id,topic,question\n,Addition,1+1\n") == "the question 1+1 has no id"
  expect refusal("id,question\n") == "it has no column called topic"
  expect refusal("") == "it has no column called id"
  expect refusal("id,topic,question\nA1,,1+1\nA2,,1,250 + 1\n").contains("line 3")
}

test "any kind of space around an id or a topic is dropped" {
  space = each(" ", "\t", "\u{a0}", "\n")
  row = ["A1", "Addition", "1 + 1"].map(cell => "\"{space}{cell}{space}\"").join(",")
  entry = Bank.read("id,topic,question\n{row}\n").entries["A1"]
  expect (entry.id, entry.topic, entry.text) == ("A1", "Addition", "1 + 1")
  expect refusal("id,topic,question\nA1,,2 + 2\n{row}\n") == "two questions have the id A1"
}
