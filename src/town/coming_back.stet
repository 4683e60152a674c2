// How a person who left a game takes their district back, with the key that they were shown.
part of town

// The only way into a game that has begun is in place of one's own stand-in, with one's key.
fn Town.come_back(edit self, name: Name, key: Text?, now: MonotonicTime) fails Refusal {
  require not @is_empty()  // A town goes when its last person does.
  claim if succeeds { @tells_of_return(old self, name, now) }

  has_key = @keys.accepts(name, key)
  if @is_connected(name) and has_key { fail Refusal.still_connected }
  if @is_connected(name) or not @running_game().has_stand_in_for(name) {
    fail Refusal.game_under_way
  }

  if not has_key { fail Refusal.key_needed }
  if @arrivals.try_take(arrival_limit, now) is not :allowed { fail Refusal.too_busy }
  @running_game().hand_back(name)
  @admit(name, now)
  @tell_everyone(@news_of_return(name, now))
  @tell(name, @situation(name, now))
}

fn Town.news_of_return(self, name: Name, now: MonotonicTime) -> Text {
  "{name} is back. {@roll_call(now)}\n"
}

// main.stet claims that nothing else reads a key out.
fn Town.show_key(edit self, owner: Name) {
  // It reads only this person's key, and nobody else is told anything.
  claim before Keyring.reminder(_, whose) { whose == owner }
  claim @people.size == (old @people).size
  claim every at, was in old @people { was.name == owner or @people[at] == was }

  @tell(owner, @keys.reminder(owner))
}
