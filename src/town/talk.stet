// What people say to each other.
part of town

// Without this, one player's talk could scroll the drains off the others' screens. It counts lines.
const talk_limit = BucketLimit { n: 1, per: 2s, burst: 5 }

fn Town.say(edit self, name: Name, message: Str, now: MonotonicTime) {
  // Only the speaker's allowance is used.
  claim @people.size == (old @people).size
  claim every at, was in old @people {
    @people[at].name == was.name and (was.name == name or @people[at].talk == was.talk)
  }

  lines = speech.wrap(message)

  // This fails if even a full allowance wouldn't cover the lines.
  decision = @person(name).talk.try_take_many(talk_limit, now, lines.size) catch _ {
    return @tell(name, "That message is too long, so it wasn't sent.\n")
  }

  match decision {
    :allowed => @tell_everyone(speech.sign(lines, name))
    :wait(_) => @tell(name, "You're talking too fast, so that wasn't sent.\n")
  }
}
