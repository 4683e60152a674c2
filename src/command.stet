// What a player can type.

pub const max_name_size = 12

// The name of a player or a town. Others see it, so it can't pass for anything but a name.
pub type Name = Text where is_name(it)

fn is_name(word: Str) -> Bool {
  1 <= word.size <= max_name_size and word.bytes.all(byte => byte is 'a'..='z' | '0'..='9')
}

// What a player can do once they're in a town.
pub type Action = start | order(verb: Text, target: Text) | look

pub type Command = join(name: Name, town: Name) | act(Action) | quit

pub type Mistake = not_a_command | bad_name

// Capitals and extra spaces make no difference.
pub fn parse(line: Str) -> Command fails Mistake {
  lowered = line.lower_ascii()
  match lowered.words().list() {
    ["join", name] => :join(parse_name(name), parse_name("main"))
    ["join", name, town] => :join(parse_name(name), parse_name(town))
    ["start"] => :act(:start)
    [verb, target] if verb is "clear" | "close" | "weigh" => :act(:order(verb, target))
    ["look"] => :act(:look)
    ["quit"] => :quit
    else => fail Mistake.not_a_command
  }
}

fn parse_name(word: Str) -> Name fails Mistake { Name.of(word) else fail Mistake.bad_name }

pub fn Mistake.advice(self) -> Text {
  match self {
    :not_a_command => "That isn't a command."
    :bad_name => "A name is 1 to {max_name_size} letters or digits."
  }
}

expect parse("  JOIN  Ann ") == :join("ann", "main")
expect parse("join ann abcdefghijk1") == :join("ann", "abcdefghijk1")
expect parse("join ann abcdefghijk12") fails :bad_name
expect parse("join ann:") fails :bad_name
expect parse("Clear Birch") == :act(:order("clear", "birch"))
expect parse("clear") fails :not_a_command
expect parse("join") fails :not_a_command
