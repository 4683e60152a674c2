// How text reaches people. It waits in their outboxes until their connections take it.
part of town

pub fn Town.tell(edit self, name: Name, text: Str) {
  claim @people.size == (old @people).size and @names() == (old self).names()
  claim every at, was in old @people {
    if was.name == name { is_told(was, text, @people[at]) } else { @people[at] == was }
  }

  @person(name).outbox.add(text)
}

fn Town.tell_everyone(edit self, text: Str) {
  claim @people.size == (old @people).size and @names() == (old self).names()
  claim every at, was in old @people { is_told(was, text, @people[at]) }

  for edit person in @people { person.outbox.add(text) }
}

pub fn Town.has_output(self, name: Name) -> Bool { not @person(name).outbox.text.is_empty() }

pub fn Town.take_outbox(edit self, name: Name) -> Outbox {
  replace(edit @person(name).outbox, Outbox {})
}
