// The numbers that have been claimed, each with its key, its stored profile and its hunt setting.
// It's all on disk.
import codec
import sha256
import server/rules
import server/saved_state
import server/store
import ./numbers { HuntRings, Number }
import ./profile { Profile }

const max_listings = 100_000

type KeyHash = [u8; 32]

data Listing { key_hash: KeyHash, stored: Profile, hunt: HuntRings = 0 }
data ListingIndexes { key: store.Index<KeyHash> }

ListingIndexes is store.Indexes<Number, Listing> {
  fn add_keys(edit self, _number: Number, listing: Listing) { @key.add_unique(listing.key_hash) }
}

pub type State {
  listings: store.Table<Number, Listing, store.InMemory, ListingIndexes> =
    store.Table(max_rows: max_listings),
}

pub State is store.Tables

pub State is saved_state.Stored {
  fn rules(before: State, after: State, edit tx: saved_state.Tx) {
    keeps_owners = after.listings.all_changes(
      before.listings,
      (_, was, now) => was is none or was?.key_hash == now?.key_hash,
    )
    kept = tx.keeps_rule("a number is never taken away, and its key never changes", keeps_owners)
    proved require kept
  }
}

pub const database = saved_state.Database<State>.new()

// The right to use a number. Only this module makes one, from the number's key.
pub type Subscription { pub readonly number: Number }

// A key has 128 random bits, in capitals and digits that any old keyboard can type.
pub fn new_key() -> Text {
  codec.base32_with(Random.bytes(16), codec.Base32Options { hex: false, padded: false })
}

pub fn can_claim(number: Number) -> Bool { database.state().is_free(number) }

fn State.is_free(self, number: Number) -> Bool {
  not numbers.is_for_lines(number) and not @listings.has(number)
}

// Returns none if the number isn't free.
pub fn claim_number(number: Number, key: Str, stored: Profile) -> Subscription? {
  claim if succeeds { saved_state.Database.change returned _ }
  claim before State.add(_, added, listing) {
    added == number
      and listing.key_hash == sha256.sha256(key)
      and identical(listing.stored, stored)
      and listing.hunt == 0
  }

  listing = Listing { key_hash: sha256.sha256(key), stored, hunt: 0 }
  database.change(rules.no_caller(), (state, _) => state.add(number, listing))
}

fn State.add(edit self, number: Number, listing: Listing) -> Subscription? {
  claim @listings.differs_only_at(old @listings, number)
  claim if succeeds and result is some(subscription) {
    subscription.number == number
      and (old @listings).row(number) is none
      and @listings.row(number) == listing
  }

  if not @is_free(number) { return none }
  @listings.insert(number, listing)
  Subscription { number }
}

pub fn sign_in(key: Str) -> Subscription? {
  claim any State.sign_in(_, tried) returned found { tried == key and found == result }

  database.state().sign_in(key)
}

fn State.sign_in(self, key: Str) -> Subscription? {
  // Only its key gets a number, and a number's key is never refused.
  claim match result {
    some(subscription) => @listings.row(subscription.number)?.key_hash == sha256.sha256(key)
    none => every number: Number { @listings.row(number)?.key_hash != sha256.sha256(key) }
  }

  (number, _) = try @listings.find(it => it.key, sha256.sha256(key))
  Subscription { number }
}

pub fn Subscription.stored_profile(self) -> Profile { database.state().stored_profile(self) }

fn State.stored_profile(self, subscription: Subscription) -> Profile {
  claim @listings.row(subscription.number)?.stored == result

  @listings.get(subscription.number)?.stored else panic("a listing is never removed")
}

// Returns once the profile is on disk.
pub fn Subscription.store_profile(self, stored: Profile) {
  claim if succeeds { saved_state.Database.change returned _ }
  claim before State.store_profile(_, owner, profile_to_store) {
    owner.number == @number and identical(profile_to_store, stored)
  }

  was_found = database.change(rules.no_caller(), (state, _) => state.store_profile(self, stored))
  if not was_found { panic("a listing is never removed") }
}

fn State.store_profile(edit self, subscription: Subscription, stored: Profile) -> Bool {
  // A subscription changes its own number's profile, and no other's.
  claim @listings.differs_only_at(old @listings, subscription.number)
  claim if succeeds and result { @listings.row(subscription.number)?.stored == stored }
  claim @listings.row(subscription.number)?.hunt == (old @listings).row(subscription.number)?.hunt

  @listings.update(subscription.number, listing => { listing.stored = stored })
}

// A number that nobody has claimed doesn't hunt.
pub fn hunt_setting(number: Number) -> HuntRings { database.state().hunt_setting(number) }

fn State.hunt_setting(self, number: Number) -> HuntRings {
  claim result == (@listings.row(number)?.hunt else 0)

  @listings.get(number)?.hunt else 0
}

// Returns once the setting is on disk.
pub fn Subscription.store_hunt(self, rings: HuntRings) {
  claim if succeeds { saved_state.Database.change returned _ }
  claim before State.store_hunt(_, owner, to_store) {
    owner.number == @number and to_store == rings
  }

  was_found = database.change(rules.no_caller(), (state, _) => state.store_hunt(self, rings))
  if not was_found { panic("a listing is never removed") }
}

fn State.store_hunt(edit self, subscription: Subscription, rings: HuntRings) -> Bool {
  // A subscription changes its own number's hunt setting, and nothing else.
  claim @listings.differs_only_at(old @listings, subscription.number)
  claim if succeeds and result { @listings.row(subscription.number)?.hunt == rings }
  claim @listings.row(subscription.number)?.stored
    == (old @listings).row(subscription.number)?.stored

  @listings.update(subscription.number, listing => { listing.hunt = rings })
}

// ## Secrecy

// All that a machine can learn from the directory: whether a number is free, how its calls hunt,
// and what a key opens.
data Answers { is_free: Bool, hunt: HuntRings, opened: (Number, Profile)? }

fn State.answers(self, number: Number, key: Str) -> Answers {
  opened = @sign_in(key).map(found => (found.number, @stored_profile(found)))
  Answers { is_free: @is_free(number), hunt: @hunt_setting(number), opened }
}

// A number's key and stored profile make no difference to a machine that tries some other key.
// Nothing calls this, which is here to be proved.
pub fn keeps_secrets(
  edit state: State,
  asked: Number,
  key: Str,
  hidden: Number,
  other_hash: [u8; 32],
  other_profile: Profile,
) -> ProofOnly<Bool> fails nothing {
  claim result

  listing = state.listings.get(hidden) else return proof_only(true)
  if sha256.sha256(key) == listing.key_hash or sha256.sha256(key) == other_hash {
    return proof_only(true)
  }

  before = state.answers(asked, key)
  state.listings.put(hidden, Listing { ..listing, key_hash: other_hash, stored: other_profile })
  after = state.answers(asked, key)
  proof_only(identical(before, after))
}
