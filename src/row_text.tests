test "just three doubts read learning, and every other word for one is a warning" {
  doubt = each(Doubt.all)
  expect remark_on(doubt, :no_list).word.shown().1
    == if doubt is :no_repeat | :too_long | :no_pace { look.muted } else { look.warning }
  expect (remark_on(doubt, :no_list).word is :learning)
    == (doubt is :no_repeat | :too_long | :no_pace)
}

test "each doubt has a caption of its own" {
  listing = each(Listing.no_list, :listed)
  expect Set.of(Doubt.all.map(doubt => remark_on(doubt, listing).reason.text)).size
    == Doubt.all.size
}
