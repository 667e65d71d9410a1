// Writes the questions to ask to a new file in the current folder.
import csv
import io
import ./bank { Bank }
import ./follow_up { FollowUp }

pub type Saved =
  | written(name: Text, rows: Size)
  | nothing_to_ask
  | failed(io.Error)
  // Writing failed, and then so did removing what had been written.
  | left_unfinished(io.Error)

pub fn save(follow_ups: [FollowUp], bank: Bank) -> Saved {
  // Only a file that this call has made is removed, and no file that's already there is opened.
  claim before io.remove(removed, _) { io.create_new(removed, _) returned _ }
  claim never uses files except [
    io.create_new,
    io.File.add,
    io.File.sync,
    io.sync_parent,
    io.remove,
  ]

  if follow_ups.is_empty() { return :nothing_to_ask }

  var number = 1
  loop {
    name = if number == 1 { "follow-up.csv" } else { "follow-up-{number}.csv" }
    number += 1

    // io.save_new can fail after it has made the file, or before it has seen that the name is
    // taken. So its failure wouldn't say whether a file with this name is ours to remove.
    path: Path = "./{name}"
    file = io.create_new(path, none) catch why {
      if why.reason is :exists { continue }
      return :failed(why)
    }

    write(file, path, as_csv(follow_ups, bank)) catch why {
      as_cleanup(() => io.remove(path, durable: false)) catch _ { return :left_unfinished(why) }
      return :failed(why)
    }

    return :written(name, follow_ups.size)
  }
}

// This takes the file so that it's closed before it might be removed.
fn write(take file: io.File, path: Path, contents: Str) {
  file.add(contents)
  file.sync()
  io.sync_parent(path)
}

fn as_csv(follow_ups: [FollowUp], bank: Bank) -> Text {
  var writer = csv.Writer.for_programs(',', line_ending: :lf)
  writer.write_row(["pupil", "class", "question", "text"])
  for each in follow_ups {
    entry = bank.entries.value_at(each.to_ask)
    writer.write_row([each.pupil.sender.name, each.pupil.sender.class, entry.id, entry.text])
  }

  writer.take_text()
}
