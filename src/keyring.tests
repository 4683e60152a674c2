pub const key_advice = "To come back if you drop, type: join"

// The key in a text that has its owner's reminder.
pub fn key_in(text: Str) -> Text {
  line = text.lines().first_where(it => it.starts_with(key_advice)) else panic("no key was sent")
  line.words().list().last() else panic("it ends with a key")
}

test "keys are eight small letters or digits, with any of them in any place, and don't repeat" {
  var ring = Keyring("main")
  keys = List.filled_by(2000, _ => {
    ring.issue("bob", [])
    key_in(ring.reminder("bob"))
  })

  expect Set.of(keys).size == keys.size and keys.all(key => key.size == 8)
  for at in 0..8 {
    expect Set.of(keys.map(key => key[at])) == Set.of("abcdefghijklmnopqrstuvwxyz0123456789".bytes)
  }
}

test "a key lasts while its owner stays, and those of visitors don't pile up" {
  var ring = Keyring("delft")
  ring.issue("ann", [])
  reminder = ring.reminder("ann")
  expect reminder == "To come back if you drop, type: join ann delft {key_in(reminder)}\n"

  for visit in 0..100 {
    ring.issue(Name.of("visitor{visit}") else panic("it's a name"), ["ann"])
  }

  expect ring.reminder("ann") == reminder and ring.keys.size == 2
}
