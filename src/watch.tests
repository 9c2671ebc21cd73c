import ./logs { watch_of }

fn summary(watch: Watch) -> List<Text> {
  watch.transfers.map((edition, transfer) => {
    state = if transfer.holes.is_complete() { "complete" } else { "lacks {transfer.holes.list()}" }
    "{edition.file} {edition.tag} {state}"
  })
}

test "a file is complete once every piece has arrived, in any order" {
  expect summary(watch_of(["a v1 3/3", "a v1 1/3"])) == ["a v1 lacks [2]"]
  expect summary(watch_of(["a v1 3/3", "a v1 1/3", "a v1 2/3"])) == ["a v1 complete"]
}

test "repeats don't stand in for a missing piece" {
  watch = watch_of(["a v1 1/3", "a v1 2/3", "a v1 1/3", "a v1 2/3"])
  expect summary(watch) == ["a v1 lacks [3]"]
  expect watch.transfers.value_at(0).repeats == 2
}

test "pieces of different editions or files never add up" {
  expect summary(watch_of(["a v1 1/2", "a v2 2/2", "b v1 2/2"]))
    == ["a v1 lacks [2]", "a v2 lacks [1]", "b v1 lacks [1]"]
}

test "an edition that comes back carries on where it was" {
  expect summary(watch_of(["a v1 1/2", "a v2 2/2", "a v1 2/2"]))
    == ["a v1 complete", "a v2 lacks [1]"]
}

test "a line with another total doesn't count toward the edition" {
  expect summary(watch_of(["a v1 1/2", "a v1 2/20"])) == ["a v1 lacks [2]", "a v1 lacks [1, 3-20]"]
}
