// The state that all connections share: every town that has a player in it. A change runs on a
// draft, so if it fails or panics, the state stays as it was and the other connections carry on.
import shared_state { SharedState, Table, Visitor }
import tasks
import ./command { Action, Name }
import ./outbox { Outbox }
import ./town { Refusal, Town }

pub shared port Shared = SharedState<Hall>

pub type Hall { time_to_order: Duration, towns: Table<Name, Town> = Table() }

fn Hall.visit_tables(edit self, edit visitor: Visitor) { @towns.visit(edit visitor) }

pub fn new(time_to_order: Duration) -> SharedState<Hall> {
  shared_state.new(Hall { time_to_order }, Hall.visit_tables)
}

// Moves each game on when its deadline passes, until the server stops.
pub fn keep_time() {
  while tasks.sleep(250ms) is :woke {
    now = Clock.monotonic()
    due = shared_state.read(Shared, hall => hall.towns.keys_where((_, town) => town.is_due(now)))
    for town_name in due {
      // A bug in one town's game mustn't end the others.
      tasks.isolated(() => keep_time_in(town_name)) catch why {
        Log.line("the game in {town_name} couldn't move on: {why}")
      }
    }
  }
}

fn keep_time_in(town_name: Name) {
  shared_state.change(Shared, (hall, tx) => {
    edit town = hall.towns.get_to_edit(town_name) else return  // Its players may have just left.
    town.keep_time(Clock.monotonic())
    tx.wake_all(news_of(town_name))
  })
}

// A connection's place in a town. However the connection ends, dropping this gives the place up.
pub unique type Member { pub readonly name: Name, town: Name } cleanup leave(name, town)

pub fn join(name: Name, town_name: Name, key: Text?) -> Member fails Refusal {
  shared_state.change(Shared, (hall, tx) => {
    now = Clock.monotonic()
    edit town = hall.towns.get_or_insert(town_name, Town(town_name, hall.time_to_order, now))
    town.join(name, key, now)
    tx.wake_all(news_of(town_name))
  })

  Member { name, town: town_name }
}

fn leave(name: Name, town_name: Name) {
  shared_state.change(Shared, (hall, tx) => {
    edit town = hall.towns.at_to_edit(town_name)
    town.leave(name, Clock.monotonic())
    if town.is_empty() { hall.towns.remove(town_name) }
    tx.wake_all(news_of(town_name))
  })
}

pub fn Member.act(self, action: Action) {
  shared_state.change(Shared, (hall, tx) => {
    hall.towns.at_to_edit(@town).act(@name, action, Clock.monotonic())
    tx.wake_all(@news())
  })
}

pub fn Member.tell(self, text: Str) {
  shared_state.change(Shared, (hall, _) => hall.towns.at_to_edit(@town).tell(@name, text))
}

pub fn Member.has_output(self) -> Bool {
  shared_state.read(Shared, hall => hall.towns.at(@town).has_output(@name))
}

pub fn Member.take_outbox(self) -> Outbox {
  shared_state.change(Shared, (hall, _) => hall.towns.at_to_edit(@town).take_outbox(@name))
}

// This is woken whenever the member may have output.
pub fn Member.news(self) -> tasks.Notify { news_of(@town) }

const news = tasks.Notify.new()

fn news_of(town_name: Name) -> tasks.Notify { news.derive_from_text(town_name) }
