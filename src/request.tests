import ./logs { pieces_asked, start, watch_of }

fn request_after(pieces: [Str]) -> Text { text(items(watch_of(pieces)), start) }

test "the request has a line of ranges for each unfinished edition" {
  expect request_after(["a v1 2/9", "b v1 1/1", "a v1 8/9", "a v2 1/2", "a v1 8/9"]) == """
    # resend request, 2027-01-07T09:00:00.000Z
    a v1 1,3-7,9/9
    a v2 2/2
    # end, 8 pieces of 2 files

    """
}

test "with nothing missing, it asks for nothing" {
  expect request_after(["a v1 1/1"]).lines()[1..] == ["# end, 0 pieces of 0 files"]
}

test "the largest totals add up" {
  most = Int.max_value()
  expect summary(items(watch_of(["a v1 1/{most}", "b v1 1/{most}"])))
    == "18446744073709551612 pieces of 2 files"
}

test "a file whose name begins with # isn't taken for a comment" {
  file = each("#notes#", "#")
  expect pieces_asked(request_after(["{file} v1 2/3"])) == ["{file} v1 1/3", "{file} v1 3/3"]
}

type Name = a | b
type SmallPiece = Int where 1 <= it <= 6

test "the text asks once for each piece that the log lacks" (
  heard: List<(Name, Name, SmallPiece)>,
) {
  log = heard.map(((file, tag, piece)) => "{file} {tag} {piece}/6")
  var lacking = Set<Text>()
  for (file, tag, _) in heard {
    for piece in 1..=6 {
      line = "{file} {tag} {piece}/6"
      if not log.has(line) { lacking.add(line) }
    }
  }

  expect pieces_asked(request_after(log.map(line => line[..]))) == lacking.keys()
}

// Each of these could be mistaken for some other part of a request.
table OddName | word: Str {
  backup      | "#notes#"
  hash        | "#"
  ending      | "end,"
  ranges      | "1-2,4/9"
  folder      | "../tools/gcc"
  wide_space  | "年\u{a0}報"
}

type Total = Int where 1 <= it <= 1200
type Passes = List<(OddName, OddName, Total, List<u16>)> where it.size <= 5

test "the text reads back whatever the names and totals are" (passes: Passes) {
  var sent = Set<Text>(), log = List<Text>()
  for (file, tag, total, picks) in passes {
    pieces = List.filled_by(total, i => "{file.word} {tag.word} {i + 1}/{total}")
    totals = passes
      .filter(pass => pass.0 == file and pass.1 == tag)
      .flat_map(pass => pass.3.map(_ => "{pass.2}"))
    is_cut_short = totals.count(other => other == "{total}") == 1
      and totals.count(other => other.starts_with("{total}")) > 1

    // With no picks, the edition is unknown.
    if not picks.is_empty() and not is_cut_short { sent.extend(pieces) }
    for pick in picks { log.push(pieces[pick % total]) }
  }

  expect pieces_asked(request_after(log.map(line => line[..])))
    == sent.keys().filter(piece => not log.has(piece))
}

test "a second line shows that a short total is real, and one long total can't hide it" {
  expect pieces_asked(request_after(["a v1 1/30", "a v1 1/3"])).size == 29
  asked = pieces_asked(request_after(["a v1 1/3", each("a v1 1/3", "a v1 2/3"), "a v1 1/30"]))
  expect asked.has("a v1 3/3")
}

// Returns the request's lines, without its comments.
fn request_for(list: Str, pieces: [Str]) -> List<Text> {
  request = text(listed_items(watch_of(pieces), delivery.parse(list)), start)
  request.lines().filter(line => not line.starts_with("#")).map(line => copy line)
}

test "a listed edition that hasn't been heard is requested whole" {
  expect request_for("a v1 3\nb v1 4\nc v1 1\na v1 3", [])
    == ["a v1 1-3/3", "b v1 1-4/4", "c v1 1/1"]
  expect request_for("a v1 12", ["a v1 1/1"]) == ["a v1 1-12/12"]
}

test "with a list, the request has just its unfinished editions, in its order" {
  expect request_for("a v1 1\nb v1 4\nc v1 2", ["x v1 1/2", "c v1 1/2", "b v1 2/4", "a v1 1/1"])
    == ["b v1 1,3-4/4", "c v1 2/2"]
}

test "a listed edition is requested even once it's replaced" {
  expect request_for("d v2 2", ["d v1 1/2", "d v2 2/2", "d v3 1/2", "d v3 2/2"]) == ["d v2 1/2"]
}

test "a listed edition whose only line seems cut short is requested whole" {
  expect request_for("a v1 1", ["a v1 1/1", "a v1 2/12"]) == ["a v1 1/1"]
  expect request_for("a v1 3", ["a v1 2/3", "a v1 2/30"]) == ["a v1 1-3/3"]
  expect request_for("a v1 3", ["a v1 2/3", "a v1 2/30", "a v1 2/3"]) == ["a v1 1,3/3"]
}
