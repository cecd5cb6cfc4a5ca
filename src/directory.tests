// No command breaks the rule in `State.rules`, so nothing else would notice if it were weakened.

fn listing(key: Str) -> Listing {
  Listing { key_hash: sha256.sha256(key), stored: profile.factory() }
}

// Whether the rules allow this edit, once 411 has been claimed.
fn is_allowed(make_edit: fn(edit State)) -> Bool {
  var before = State {}
  before.listings.insert("411", listing("FIRST"))
  var after = copy before, tx = saved_state.fake_tx("", Moment.epoch())
  make_edit(edit after)
  saved_state.run_rules(before, after, edit tx)
  tx.broken_rule is none
}

test "a claimed number can't be removed or given another key" {
  expect not is_allowed(state => state.listings.remove("411"))
  expect not is_allowed(state => state.listings.put("411", listing("SECOND")))
}

test "another number can be claimed, and a profile can be stored" {
  var quiet = listing("FIRST")
  quiet.stored.set(:quiet, 1)
  expect is_allowed(state => state.listings.put("411", quiet))
  expect is_allowed(state => state.listings.insert("611", listing("SECOND")))
}

test "every part of a key is random" {
  keys = List.filled_by(200, _ => new_key())
  for at in 0..25 { expect Set.of(keys.map(key => key[at])).size > 16 }
}
