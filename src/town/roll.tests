// Has people and bots come and go in a town and in a plain model, and compares the news.
import /src/drains { Seat }

type Visit = join(Seat) | leave(Seat) | add_bot(Skill) | remove_bot | wait

// A town between games, as README.md and NOTES.md describe it. A name with a hyphen is a bot.
data Lobby { roll: List<Text> = ["host"], arrivals: Int = 9 }

// What the host, who adds and removes the bots, should be told.
fn Lobby.follow(edit self, visit: Visit) -> Text {
  bots = @roll.filter(name => name.contains("-"))
  match visit {
    :join(who) => {
      if @roll.size - bots.size == 5 or @roll.has(names[who]) or @arrivals == 0 { return "" }
      displaced = if @roll.size == 5 { @depart(bots[bots.size - 1]) } else { "" }
      displaced + @arrive(names[who])
    }
    :leave(who) => if @roll.has(names[who]) { @depart(names[who]) } else { "" }
    :add_bot(skill) => {
      if @roll.size == 5 { return "The town is full.\n" }
      if @arrivals == 0 { return "Too many have just come and gone. Try again soon.\n" }
      @arrive(if skill == :easy { "easybot-{bots.size + 1}" } else { "bot-{bots.size + 1}" })
    }
    :remove_bot => @depart(bots.last() else return "There's no bot to remove.\n")
    :wait => {
      @arrivals = min(@arrivals + 1, 10)
      ""
    }
  }
}

fn Lobby.arrive(edit self, name: Str) -> Text {
  @arrivals -= 1
  @roll.push(name)
  "{name} has joined. {@roll_call()}\n"
}

fn Lobby.depart(edit self, name: Str) -> Text {
  @roll.retain(other => other != name)
  "{name} has left. {@roll_call()}\n"
}

fn Lobby.roll_call(self) -> Text {
  "In town: {@roll.join(", ")}. " + match @roll.size {
    1 => "A game needs 2 more. Wait, or type `add bot`."
    2 => "A game needs 1 more. Wait, or type `add bot`."
    else => "Type `start` to play."
  }
}

test "the roll agrees with a plain model, and gives out the districts" (visits: List<Visit>) {
  var now = Clock.monotonic()
  var town = Town("main", 90s, now), lobby = Lobby {}
  town.join("host", none, now)

  // Generated visits alone would seldom use up the arrivals.
  churn = List.filled(each(0, 5, 8), [Visit.add_bot(:easy), :remove_bot]).flat_map(pair => pair)
  for visit in churn + visits {
    _ = read_news(edit town)
    match visit {
      :join(who) => town.join(names[who], none, now) catch refusal {
        expect (refusal == :town_full) == (town.people.size == 5)
      }
      :leave(who) => if town.names().has(names[who]) { town.leave(names[who], now) }
      :add_bot(skill) => town.act("host", :add_bot(skill), now)
      :remove_bot => town.act("host", :remove_bot, now)
      :wait => now += 2s
    }

    news = read_news(edit town)
    expect news[0] == lobby.follow(visit)

    // The others hear all but the refusals. A newcomer doesn't hear whom they displaced, and is
    // given a key.
    heard = news[0].lines().filter(line => line.contains("In town")).map(line => "{line}\n")
    for at in 1..news.size {
      name = town.people[at].name
      expect news[at]
        == if visit is :join(who) and names[who] == name and not heard.is_empty() {
          heard[heard.size - 1] + town.key_line(name)
        } else {
          heard.join("")
        }
    }
  }

  town.act("host", :start, now)
  expect town.game?.labels() == if lobby.roll.size >= 3 { some(lobby.roll) } else { none }
}
