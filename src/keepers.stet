// Who looks after a district: a person, or a bot in their place.
import ./bots { Skill }

// A stand-in has the name of the person who left.
pub type Keeper = person(Text) | stand_in(Text)

// What screens call it. Only a person's name is all letters and digits.
pub fn Keeper.name(self) -> Text {
  match self {
    :person(name) => name
    :stand_in(name) => "{name}*"
  }
}

pub fn Keeper.is_person(self, name: Str) -> Bool { self is :person(own) and own == name }

// This is none for a person.
pub fn Keeper.skill(self) -> Skill? {
  match self {
    :person(_) => none
    :stand_in(_) => :sharp
  }
}
