// The keys with which a town's people come back to a game. A key leaves this module only in its
// owner's `reminder`.
import clock { random_id }
import sha256
import ./command { Name }

const key_size = 8
const radix = 36  // Small letters and digits.

pub type Keyring { town: Name, keys: Map<Name, Text> = Map() }

pub fn Keyring.new(town: Name) -> Keyring { Keyring { town } }

// Gives a newcomer a new key. Of the earlier ones, only those of the people who are present last.
pub fn Keyring.issue(edit self, newcomer: Name, present: [Text]) {
  claim every owner: Name {
    owner == newcomer or not present.has(owner) or @has_same_key(old self, owner)
  }

  @keys.retain((owner, _) => present.has(owner))
  @keys[newcomer] = random_id(radix.pow(key_size)).to_radix(radix, width: key_size)
}

// How long this takes doesn't show how much of a guess was right.
pub fn Keyring.accepts(self, owner: Name, typed: Text?) -> Bool {
  typed is some(word) and @keys.get(owner) is some(key) and sha256.constant_time_eq(word, key)
}

pub spec fn Keyring.is_key_of(self, owner: Name, typed: Text?) -> Bool {
  typed is some(word) and @keys.get(owner) is some(key) and word == key
}

pub spec fn Keyring.has_same_key(self, other: Keyring, owner: Name) -> Bool {
  @keys.get(owner) == other.keys.get(owner)
}

pub fn Keyring.reminder(self, owner: Name) -> Text {
  key = @keys.get(owner) else panic("each person in a town has a key")
  "To come back if you drop, type: join {owner} {@town} {key}\n"
}
