import system { FakeDisk }

with Fs, Disk, FileInfo, FileControl = FakeDisk.new()

test "a name counts by any spelling or link, even once its file has gone" {
  io.make_folders("d")
  io.save("d/named", "")
  file_details.make_symlink("d", "link")
  if each(true, false) { io.remove("d/named") }

  question = each(Question.all)
  expect is_same_place("./d/../d/named", "d/named", question)
  expect is_same_place("link/named", "d/named", question)
  expect not is_same_place("d/named.1", "d/named", question)
}

test "another hard link to what's at the name counts, except at an older log's" {
  io.save("named", "")
  file_details.make_hard_link("named", "hard")
  question = each(Question.all)
  expect is_same_place("hard", "named", question) == (question is not :saves_over_older_log)
}

test "a path below the name counts for a save, but isn't the live log again" {
  io.make_folders("named")
  question = each(Question.all)
  expect is_same_place("named/x", "named", question) == (question is not :names_live_log_again)
}

test "only the live log's name stops a save by being out of reach" {
  io.save("named", "")
  io.save("path", "")
  Fs.denied = ["named"]
  question = each(Question.all)
  if question is :saves_over_live_log {
    expect is_same_place("path", "named", question) fails io.Error { reason: :denied, .. }
  } else {
    expect not is_same_place("path", "named", question)
  }
}
