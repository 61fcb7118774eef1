// Gives a new builder a key, and recognizes it later. Only the key's hash is saved.
import codec
import sha256
import server/rate
import ./name { Name }
import ./refusal { Refusal }
import ./state { database, FailedSave, State }

const key_bytes = 16
const new_names = rate.Rate { name: "new names", n: 60, per: 1h }

// The name may or may not have been saved, and if it was, this is its key.
pub data Unconfirmed { name: Name, key: Text }

// Returns the new builder's key. `source` stands for the address that's asking.
pub fn sign_up(name: Name, source: u64) -> Text {
  // A name is only given out once it has been added, with the hash of the key that's returned.
  claim if succeeds {
    any State.add_builder(_, added, hash, _) returned _ {
      added == name and hash == sha256.sha256(result.bytes)
    }
  }

  // The key is 16 random bytes, so it can't be guessed.
  claim if succeeds {
    any Random.bytes(size) returned secret { size == 16 and result == codec.hex(secret) }
  }

  // A failure to save, which has no key in it, only comes back if the name wasn't taken.
  claim if fails FailedSave(failure) { failure is :not_saved }

  if not rate.spend(new_names, "{source}", 1) {
    fail Refusal { reason: "Your address has asked for too many names. Try again in an hour." }
  }

  key = codec.hex(Random.bytes(key_bytes))
  key_hash = sha256.sha256(key.bytes)
  state.change(
    (draft, now) => draft.add_builder(name, key_hash, now)
  ) catch FailedSave.maybe_saved {
    fail Unconfirmed { name, key }
  }

  key
}

pub fn sign_in(name: Name, key: Str) -> Bool {
  // A player is let in only if this key is that name's, and then they count as active.
  claim if succeeds and result {
    any State.is_key_of(_, asked, hash) returned true {
      asked == name and hash == sha256.sha256(key.bytes)
    }
  }

  claim if succeeds and result { State.mark_active(name: name) returned _ }

  // A player is told that a key is wrong only if it isn't that name's.
  claim if succeeds and not result {
    any State.is_key_of(_, asked, hash) returned false {
      asked == name and hash == sha256.sha256(key.bytes)
    }
  }

  if not database.state().is_key_of(name, sha256.sha256(key.bytes)) { return false }
  state.change((draft, now) => draft.mark_active(name, now))
  true
}
