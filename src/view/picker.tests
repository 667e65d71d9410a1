import system { FakeDisk }
import /src/fixtures { amina_sends, whole_number_questions }
import ./screens { down, escape, home, screen_after }

with Fs, Disk, FileInfo, FileControl = FakeDisk.new()

test "the tutor narrows by topic and by class, and widens again" {
  subtraction = "t" + down.repeat(5) + "\r"
  expect screen_after(subtraction).contains("Subtraction · All classes")
  expect screen_after(subtraction).contains("4 replies, 3 explained")

  west = subtraction + "c" + down + down + "\r"
  expect screen_after(west).contains("Subtraction · 4 West")
  expect screen_after(west).contains("Takes the smaller digit from the larger 2 2 1")
  expect not screen_after(west).contains("Forgets the carry")
  expect screen_after(west + "t" + home + "\r").contains("All topics · 4 West")
}

test "Esc leaves the filter as it was" {
  expect screen_after("c" + down + escape) == screen_after("")
}

test "a reply to an unknown question has no topic" {
  expect screen_after("t" + down + "\r").contains("No topic · All classes")
  expect screen_after("t" + down + "\r").contains("Set aside 1 1")
}

test "ids and topics that differ in their capitals aren't the same" {
  app = amina_sends("A1,75 a1,75 A2,21", whole_number_questions + "\nA2,addition,15 + 16")
  overview = screen_after("", app)
  expect overview.contains("Forgets the carry 2 1 ") and overview.contains("Set aside 1 1 ")

  expect app.choices(:topic) == [none, "", "Addition", "addition"]
  for choice in ["All topics", "No topic", "Addition", "addition"] {
    expect screen_after("t", app).contains("│ {choice} │")
  }
}
