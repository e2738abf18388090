const now = Moment.epoch()

test "one laptop can't use up another's quota of backups" {
  var state = State {}
  for id in 1..=max_backups_per_owner { expect state.begin("ann", "home", now) == id }

  expect state.begin("ann", "home", now) fails Refusal.too_many
  expect state.begin("bo", "home", now) == max_backups_per_owner + 1
}
