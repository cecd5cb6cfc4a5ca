// Getting a claimed number, and storing its settings.
part of modem

// ## Signing in

// Whether the claim's function has signed in to this number.
spec fn has_signed_in(number: Number) -> Bool {
  any directory.sign_in returned some(found) { found.number == number }
}

// Whether it has done that, or claimed it.
spec fn has_subscribed(number: Number) -> Bool {
  has_signed_in(number)
    or any directory.claim_number returned some(claimed) { claimed.number == number }
}

fn Modem.sign_in(edit self, key: Str, is_repeated: Bool) -> Outcome {
  subscription = directory.sign_in(key) else return :result(:error)
  if @is_locked() and @subscription?.number != subscription.number { return :result(:error) }
  @subscribe(subscription)
  @settings = @stored_profile()

  // It takes no key to have a machine send A/.
  if not is_repeated { @unlock() }
  :next_command
}

fn Modem.subscribe(edit self, take subscription: Subscription) {
  claim @subscription?.number == (old subscription).number
  claim Exchange.join_group(@line(), (old subscription).number) called

  Exchange.join_group(@line(), subscription.number)
  @subscription = subscription
}

// ## Storing

fn Modem.stored_profile(self) -> Profile {
  if @subscription is some(subscription) { subscription.stored_profile() } else { @stored }
}

fn Modem.store_profile(edit self) -> Outcome {
  // A claimed number's line goes on to say OK only once its settings have been saved, or if it's
  // locked and they're what's stored already.
  claim if @subscription is some(subscription) and result != :result(:error) {
    if @is_locked() {
      any Subscription.stored_profile(owner) returned stored {
        owner.number == subscription.number and @settings.has_same_settings(stored)
      }
    } else {
      any Subscription.store_profile(saver, saved) returned _ {
        saver.number == subscription.number and saved == @settings
      }
    }
  }

  // A call locks the line even against a key that's given earlier in the same command line.
  claim if @has_had_call { Subscription.store_profile never called }

  // Many programs repeat their setup string, &W and all, after every call.
  if @is_locked() {
    return if @settings.has_same_settings(@stored_profile()) {
      :next_command
    } else {
      :result(:error)
    }
  }

  if @subscription is some(subscription) {
    subscription.store_profile(@settings) catch e {
      Log.line("can't store a profile: {e}")
      return :result(:error)
    }
  } else {
    @stored = @settings
  }

  :next_command
}

fn Modem.store_hunt(self, rings: HuntRings) -> Outcome {
  // The line goes on to say OK only once its own number's setting has been saved, or if it's locked
  // and that's the setting already.
  claim if result != :result(:error) {
    @subscription is some(own)
      and if @has_had_call {
        any directory.hunt_setting(asked) returned current {
          asked == own.number and current == rings
        }
      } else {
        any Subscription.store_hunt(saver, saved) returned _ {
          saver.number == own.number and saved == rings
        }
      }
  }

  claim if @has_had_call { Subscription.store_hunt never called }

  subscription = @subscription else return :result(:error)
  if @is_locked() {
    is_unchanged = rings == directory.hunt_setting(subscription.number)
    return if is_unchanged { :next_command } else { :result(:error) }
  }

  subscription.store_hunt(rings) catch e {
    Log.line("can't store a hunt setting: {e}")
    return :result(:error)
  }

  :next_command
}

// ## Claiming

// This keeps one address from taking all the numbers.
const claims = rate.Rate { name: "claims", n: 20, per: 24h }

data Claim { number: Number, key: Text }

// The key is sent before it's saved, so that a crash can't leave a number whose key was never sent.
fn Modem.begin_claim(edit self, number: Number) -> Outcome {
  if @is_locked() or not directory.can_claim(number) or not rate.spend(claims, "{@source}", 1) {
    return :result(:error)
  }

  key = directory.new_key()
  @show(["KEY {key}"])
  @unsaved_claim = Claim { number, key }
  :result_later
}

pub fn Modem.has_unsaved_claim(self) -> Bool { @unsaved_claim is not none }

// Saves the number that the last command claimed, if it did. Send the modem's output first.
pub fn Modem.finish_claim(edit self) {
  // It says OK only once the number has been saved, with the key that was shown.
  claim before Modem.report(_, said) {
    said is :error or any directory.claim_number(number, key, _) returned some(_) {
      old @unsaved_claim is some(shown) and number == shown.number and key == shown.key
    }
  }

  Claim { number, key } = @unsaved_claim.take() else return
  claimed = directory.claim_number(number, key, @stored_profile()) catch e {
    Log.line("can't save a number: {e}")
    return @report(:error)
  }

  @subscribe(claimed else return @report(:error))
  @unlock()
  @report(:ok)
}
