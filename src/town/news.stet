// How text reaches people. It waits in their outboxes until their connections take it.
part of town

pub fn Town.tell(edit self, name: Name, text: Str) {
  claim @players.size == (old @players).size and @names() == (old self).names()
  claim every at, was in old @players {
    if was.name == name { is_told(was, text, @players[at]) } else { @players[at] == was }
  }

  @player(name).outbox.add(text)
}

fn Town.tell_everyone(edit self, text: Str) {
  claim @players.size == (old @players).size and @names() == (old self).names()
  claim every at, was in old @players { is_told(was, text, @players[at]) }

  for edit player in @players { player.outbox.add(text) }
}

pub fn Town.has_output(self, name: Name) -> Bool { not @player(name).outbox.text.is_empty() }

pub fn Town.take_outbox(edit self, name: Name) -> Outbox {
  replace(edit @player(name).outbox, Outbox {})
}
