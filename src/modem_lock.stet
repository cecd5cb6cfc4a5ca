// The lock, which keeps a caller's words from changing what a board has stored.
part of modem

// Once a call has connected, any command may be the far end's words, which the machine is
// repeating. So until it gives its key again, the line can't change its stored settings or leave
// its number.
fn Modem.is_locked(self) -> Bool { @subscription is not none and @has_had_call }

// A call that's still up locks the line again at once.
fn Modem.unlock(edit self) { @has_had_call = @call is :connected(_) }

// Whether the claim's function has read a line that A/ didn't repeat, and signed in to this number.
spec fn has_typed_key(number: Number) -> Bool {
  CommandLine.press returned some(:line(_)) and has_signed_in(number)
}

// The number of a line that's locked, with no claim from before then still to be saved.
spec fn Modem.locked_to(self) -> Number? {
  if @has_had_call and @unsaved_claim is none { @subscription?.number } else { none }
}

// Whether it isn't locked, or else the claim's function has been given its key.
spec fn Modem.may_change_listing(self) -> Bool {
  if @locked_to() is some(number) { has_typed_key(number) } else { true }
}

// The line that gives the key is read with the active S3 and S5, so the lock covers those too.
fn Modem.set_register(edit self, register: u8, value: u8) -> Outcome {
  if @is_locked()
      and (register == profile.enter_key or register == profile.backspace_key)
      and value != @settings.register(register)
      and value != @stored_profile().register(register) {
    return :result(:error)
  }

  // allow(slow-guard): the loop is over the nine speeds.
  @settings.set_register(register, value)
  :next_command
}

// Whether a register is as it was before, as it left the factory, or as the claim's function found
// it stored.
spec fn is_owners_choice(register: u8, settings: Profile, before: Profile) -> Bool {
  value = settings.register(register)
  value == before.register(register)
    or value == profile.factory().register(register)
    or any Subscription.stored_profile returned stored { value == stored.register(register) }
}
