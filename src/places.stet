// Asks whether a path leads to the same place as a file that the operator named.
//
// This goes by what's at that name now. The file that was read there may have moved since, so a
// save compares that too, by its identity.
import file_details
import io

// What to do if the disk or the program's limits won't say where a name leads.
type IfUnsure =
  | take_as_apart
  // Fail, unless that's only because the named file's folder has gone.
  | insist

// The name itself always counts, by any spelling or link, and even if nothing is there. The columns
// say whether another hard link to the file that's there counts too, and whether a path below the
// name does.
//
// - A save insists only for the live log, since the receiver may be about to write at that name. An
//   older log and the list are open and known by their identity, and a name of theirs that's out of
//   reach mustn't stop a save.
// - A new file at the live log's name is a log, and one at the list's is the list as an editor
//   saved it. One at an older log's name is never read.
// - An operand is only taken for the live log if it is just that. If it can't be told, it's opened
//   as an older log, and any trouble with either is then reported.
pub table Question     | counts_hard_links: Bool | counts_below: Bool | if_unsure: IfUnsure {
  saves_over_live_log  | true                    | true               | :insist
  saves_over_older_log | false                   | true               | :take_as_apart
  saves_over_list      | true                    | true               | :take_as_apart
  names_live_log_again | true                    | false              | :take_as_apart
}

pub fn is_same_place(path: Path, named: Path, question: Question) -> Bool {
  compare(path, named, question) catch e {
    if question.if_unsure is :insist {
      if not has_lost_its_folder(named, e) { fail e }
      check_reachable(path)
    }

    false
  }
}

fn compare(path: Path, named: Path, question: Question) -> Bool {
  if question.counts_hard_links and io.is_same_file(path, named) { return true }
  io.is_within(path, named) and (question.counts_below or io.is_within(named, path))
}

// The limits deny a name once its folder has gone, so that can look like a lack of permission.
fn has_lost_its_folder(named: Path, failure: io.Error) -> Bool {
  io.stat(named) is none and failure.reason is :denied | :missing | :not_folder
}

// Fails unless the way to `path` can be followed, which shows that it isn't in a folder that has
// gone. Comparing it with itself does that, and fails in just the ways that comparing it with
// another would.
fn check_reachable(path: Path) { _ = io.is_within(path, path) }

// Whether a link to nothing could make these two one place. `is_same_place` can't follow such a
// link.
pub fn may_meet_by_link(path: Path, named: Path) -> Bool {
  io.stat(path) is none and io.stat(named) is none and (is_link(path) or is_link(named))
}

fn is_link(path: Path) -> Bool {
  file_details.metadata(path, follow: false) is some(found) and found.kind is :link
}
