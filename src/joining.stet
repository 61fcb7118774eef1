// Gives a new builder a key, and recognizes it later. Only the key's hash is saved.
import codec
import sha256
import server/rate
import ./name { Name }
import ./refusal { Refusal }
import ./state { database }

const key_bytes = 16
const new_names = rate.Rate { name: "new names", n: 60, per: 1h }

// Returns the new builder's key. `source` stands for the address that's asking.
pub fn sign_up(name: Name, source: u64) -> Text {
  if not rate.spend(new_names, "{source}", 1) {
    fail Refusal { reason: "Your address has asked for too many names. Try again in an hour." }
  }

  key = codec.hex(Random.bytes(key_bytes))
  key_hash = sha256.sha256(key.bytes)
  state.change((draft, now) => draft.add_builder(name, key_hash, now))
  key
}

pub fn sign_in(name: Name, key: Str) -> Bool {
  if not database.state().is_key_of(name, sha256.sha256(key.bytes)) { return false }
  state.change((draft, now) => draft.mark_active(name, now))
  true
}
