import file_details
import system { FakeDisk }
import ./logs { log_of, start }

with Fs, Disk, FileInfo, FileControl = FakeDisk.new()

fn append(path: Path, bytes: [u8]) { io.open_to_write(path).add(bytes) }

// Returns a program that has read a piece from logs/now, which has then been moved to logs/old.
fn app_after_move(log: Path, request_file: Path) -> App {
  io.make_folders("logs")
  append("logs/now", log_of(["a v1 1/2"]))
  file_details.make_symlink("logs/now", "link")
  file_details.make_symlink("logs", "folder_link")
  file_details.make_hard_link("logs/now", "hard_link")

  var state = App.new(log, request_file)
  state.poll()
  io.rename("logs/now", "logs/old")
  state
}

test "a request is never saved as the log, in the middle of a rotation or after it" {
  names: [Path; 5] = ["logs/now", "./logs/now", "logs/../logs/now", "folder_link/now", "link"]
  (log, request_file) = (names[each(0..5)], names[each(0..5)])
  var state = app_after_move(log, request_file)
  new_log: Text? = each(none, "", log_of(["a v1 2/2"]))
  if new_log is some(text) { append("logs/now", text) }

  has_one_link = (log.display() == "link") != (request_file.display() == "link")
  if has_one_link and new_log is none {
    expect state.save_request(start) fails Refusal.may_be_the_log
  } else {
    expect state.save_request(start) fails Refusal.is_the_log
  }

  expect Fs.files.get("logs/now")?.utf8_lossy() == new_log
}

test "a request is never saved over a log that was moved aside, and is still being written" {
  names: [Path; 2] = ["logs/old", "hard_link"]
  request_file = names[each(0..2)]
  var state = app_after_move("logs/now", request_file)
  expect state.save_request(start) fails Refusal.is_the_log
  expect io.read_text(request_file) == log_of(["a v1 1/2"])
}

test "a request can be saved beside a log that was moved aside" {
  names: [Path; 3] = ["logs/now.request", "logs/no", "now"]
  request_file = names[each(0..3)]
  var state = app_after_move("logs/now", request_file)
  expect state.save_request(start) == "1 piece of 1 file"
  expect io.read_text(request_file).contains("\na v1 2/2\n")
}
