// Who looks after a district: a person, a bot that was added, or a bot in a person's place.
import ./bots { Skill }

// A bot's number is its place among its town's bots. A stand-in has the name of the person who
// left.
pub type Keeper = person(Text) | bot(Skill, number: Int) | stand_in(Text)

// What screens call it. Only a person's label is all letters and digits.
pub fn Keeper.label(self) -> Text {
  match self {
    :person(name) => name
    :bot(:sharp, number) => "bot-{number}"
    :bot(:easy, number) => "easybot-{number}"
    :stand_in(name) => "{name}*"
  }
}

pub fn Keeper.is_person(self, name: Str) -> Bool { self is :person(own) and own == name }

pub fn Keeper.stands_in_for(self, name: Str) -> Bool { self is :stand_in(own) and own == name }

// This is none for a person.
pub fn Keeper.skill(self) -> Skill? {
  match self {
    :person(_) => none
    :bot(skill, _) => skill
    :stand_in(_) => :sharp
  }
}
