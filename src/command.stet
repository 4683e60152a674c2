// What a player can type.
import ./bots { Skill }

pub const max_name_size = 12

// The name of a player or a town. Others see it, so it can't pass for anything but a name.
pub type Name = Text where is_name(it)

fn is_name(word: Str) -> Bool {
  1 <= word.size <= max_name_size and word.bytes.all(byte => byte is 'a'..='z' | '0'..='9')
}

// What a player can do once they're in a town.
pub type Action =
  | start
  | order(verb: Text, target: Text)
  | look
  | say(Text)
  | add_bot(Skill)
  | remove_bot

pub type Command = join(name: Name, town: Name, key: Text?) | act(Action) | help | rules | quit

pub type Mistake = not_a_command | bad_name | unprintable

// Capitals and extra spaces make no difference.
pub fn parse(line: Str) -> Command fails Mistake {
  lowered = line.lower_ascii()
  match lowered.words().list() {
    ["join", name] => :join(parse_name(name), parse_name("main"), none)
    ["join", name, town] => :join(parse_name(name), parse_name(town), none)
    ["join", name, town, key] => :join(parse_name(name), parse_name(town), key)
    ["start"] => :act(:start)
    [verb, target] if verb is "clear" | "close" | "weigh" => :act(:order(verb, target))
    ["look"] => :act(:look)
    ["say", _, ..] => :act(:say(parse_message(line.trim()["say".size..].trim())))
    ["add", "bot"] => :act(:add_bot(:sharp))
    ["add", "bot", "easy"] => :act(:add_bot(:easy))
    ["remove", "bot"] => :act(:remove_bot)
    ["help"] => :help
    ["rules"] => :rules
    ["quit"] => :quit
    else => fail Mistake.not_a_command
  }
}

fn parse_name(word: Str) -> Name fails Mistake { Name.of(word) else fail Mistake.bad_name }

// With a control character, a message could pass for the server's or someone else's.
fn parse_message(message: Str) -> Text fails Mistake {
  if message.chars.any(char => char.is_unsafe_to_print()) { fail Mistake.unprintable }
  message
}

pub fn Mistake.advice(self) -> Text {
  match self {
    :not_a_command => "That isn't a command. Type `help` to see them."
    :unprintable => "A message can't have control characters."
    :bad_name => "A name is 1 to {max_name_size} letters or digits."
  }
}

expect parse("  JOIN  Ann ") == :join("ann", "main", none)
expect parse("join ann abcdefghijk1") == :join("ann", "abcdefghijk1", none)
expect parse("JOIN BOB MAIN K3Y5K3Y5") == :join("bob", "main", "k3y5k3y5")
expect parse("join bob main not-even-like-a-key") == :join("bob", "main", "not-even-like-a-key")
expect parse("join bob main k3y5 k3y5") fails :not_a_command
expect parse("join ann abcdefghijk12") fails :bad_name
expect parse("join ann:") fails :bad_name
expect parse("Clear Birch") == :act(:order("clear", "birch"))
expect parse("clear") fails :not_a_command
expect parse(" SAY  Trust me, Zoë ") == :act(:say("Trust me, Zoë"))
expect parse("say hi\rDriest: me") fails :unprintable
expect parse("say \u{1b}[2J") fails :unprintable
expect parse("join") fails :not_a_command
expect parse(" Add  Bot ") == :act(:add_bot(:sharp))
expect parse("add bot hard") fails :not_a_command
expect parse("join bob*") fails :bad_name

test "no line makes the parser panic" (start: Text, rest: Text) {
  _ = parse(each(start, "say", " say ", "join ", "clear ") + rest) catch _ {}
}
