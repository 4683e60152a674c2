// A town is a group of players who play together, and what each of them has yet to be told.
import ./command { Name }

const max_players = 5
const max_outbox_size = 16 << 10  // A player who falls further behind than this is disconnected.

// What a player has yet to be sent. If `is_last` is set, their connection ends after that.
pub data Outbox { text: Text = "", is_last: Bool = false }

fn Outbox.add(edit self, text: Str) {
  if @is_last { return }
  @is_last = @text.size + text.size > max_outbox_size
  @text.add(if @is_last { "You fell too far behind.\n" } else { text })
}

type Player { name: Name, outbox: Outbox = Outbox {} }

pub type Town { players: List<Player> = [] }

pub table Refusal | advice: Str {
  name_taken      | "That name is taken."
  town_full       | "That town is full. Try another: join NAME TOWN"
}

pub fn Town.new() -> Town { Town {} }

pub fn Town.is_empty(self) -> Bool { @players.is_empty() }

pub fn Town.join(edit self, name: Name) fails Refusal {
  if @players.size >= max_players { fail Refusal.town_full }
  if @players.any(player => player.name == name) { fail Refusal.name_taken }
  @players.push(Player { name })
  @tell_everyone("{name} has joined. {@roll_call()}\n")
}

pub fn Town.leave(edit self, name: Name) {
  @players.retain(player => player.name != name)
  @tell_everyone("{name} has left. {@roll_call()}\n")
}

fn Town.roll_call(self) -> Text {
  "In town: {@players.map(player => "{player.name}").join(", ")}."
}

pub fn Town.has_output(self, name: Name) -> Bool { not @player(name).outbox.text.is_empty() }

pub fn Town.take_outbox(edit self, name: Name) -> Outbox {
  replace(edit @player(name).outbox, Outbox {})
}

pub fn Town.tell(edit self, name: Name, text: Str) { @player(name).outbox.add(text) }

fn Town.tell_everyone(edit self, text: Str) {
  for edit player in @players { player.outbox.add(text) }
}

fn Town.player(self, name: Name) -> edit Player {
  @players.first_where(player => player.name == name) else panic("a player stays until they leave")
}
