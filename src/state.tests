test "the store refuses a change to the live content that isn't a commit" {
  before = State { is_upgraded: each(false, true) }
  var after = copy before, tx = saved_state.fake_tx("", Moment.epoch())
  after.live.set(:snippet("a"), Item { text: "" })
  saved_state.run_rules(before, after, edit tx)
  expect tx.broken_rule is not none
}
