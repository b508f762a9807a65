import ./helpers { send_all }
import ./samples { bordered }

// Returns whether the store's rules allow an edit to a quilt on which Rina has sewn copy 3. The
// commands never break those rules, so the test below does it by hand.
fn is_allowed(author: Name, action: Str, make_edit: fn(edit State)) -> Bool {
  var before = bordered()
  send_all(edit before, ["SEW 3"])

  var after = copy before, tx = saved_state.fake_tx("", Moment.epoch())
  make_edit(edit after)
  after.latest = Change { author, action }
  saved_state.run_rules(before, after, edit tx)
  tx.broken_rule is none
}

test "the store refuses any change to what's sewn, apart from its maker's unpicking" {
  expect is_allowed("mala", "remove", quilt => quilt.copies.remove(CopyId(2)))
  expect is_allowed("rina", "unpick", quilt => quilt.copies.remove(CopyId(3)))
  expect not is_allowed("mala", "unpick", quilt => quilt.copies.remove(CopyId(3)))
  expect not is_allowed("rina", "remove", quilt => quilt.copies.remove(CopyId(3)))
  expect not is_allowed("rina", "edit", quilt => {
    _ = quilt.copies.update(CopyId(3), instance => { instance.spot.pose.origin.x += 1 })
  })
}
