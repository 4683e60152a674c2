// Handles one connection: first as a visitor, and then as a member of a town.
import net
import sockets { OptionValue, SocketOption, Sockets }
import tasks
import server/listener
import ./command
import ./guide
import ./hall { Member }

const max_line_size = 400
const member_idle_timeout = 2h  // Long enough to wait for friends, or to sit out a whole game.

pub const options: listener.Options = listener.Options {
  idle_timeout: 10m,
  shutdown_timeout: 4s,
  limits: tasks.Limits { cpu: :per_slice(10s), memory: 4 << 20 },
  files_per_connection: 0,
  memory_per_connection: 64 << 10,
}

// The system gives up on a link that has answered no probe, or taken no news, for this long. News
// that's sent just before the first limit starts the second, so twice this has to be under the 45
// seconds in which a dead link is noticed. And it has to be over twice a harmless outage of 10
// seconds, because news is sent again at doubling intervals.
const link_timeout = 21s

const link_options: List<(SocketOption, OptionValue)> = [
  (:keepalive_idle, :time(5s)),
  (:keepalive_interval, :time(1s)),
  (:user_timeout, :time(link_timeout)),
]

pub fn handle_connection(edit connection: listener.Connection) {
  watch_link(connection.socket)
  connection.send(guide.welcome)
  if admit(edit connection) is some(member) { serve_member(edit connection, member) }
}

// Has the system end the connection if its link dies. A player sees nothing of the probes.
fn watch_link(socket: net.Conn) {
  for (option, value) in link_options {
    if Sockets.set_option(socket, option, value) is :failed(why) {
      Log.line("couldn't set {option}, so a dead link may be noticed late: {why}")
    }
  }
}

// Talks to a visitor until they have joined a town. Returns none if they quit first.
fn admit(edit connection: listener.Connection) -> Member? {
  loop {
    connection.mark_idle()
    line = connection.read_line(max_line_size).utf8_lossy()
    if line.is_blank() { continue }

    typed = command.parse(line) catch mistake {
      connection.send("{mistake.advice()}\n")
      continue
    }

    match typed {
      :join(name, town, key) => return hall.join(name, town, key) catch refusal {
        connection.send("{refusal.advice}\n")
        continue
      }
      :act(_) => connection.send("Join a town first: join NAME [TOWN]\n")
      :help => connection.send(guide.help)
      :rules => connection.send(guide.rules)
      :quit => {
        connection.send("Goodbye.\n")
        return none
      }
    }
  }
}

// Replies go through the outbox too, so that they stay in order with the town's news.
fn serve_member(edit connection: listener.Connection, member: Member) {
  connection.idle_timeout = member_idle_timeout
  var is_skipping = false
  loop {
    outbox = member.take_outbox()
    connection.send(outbox.text)
    if outbox.is_last { return }

    connection.mark_idle()
    line = read_line_or_news(edit connection, member, edit is_skipping) else continue
    if line.is_blank() { continue }

    typed = command.parse(line) catch mistake {
      member.tell("{mistake.advice()}\n")
      continue
    }

    match typed {
      :join(_, _, _) => member.tell("You have already joined.\n")
      :act(action) => member.act(action)
      :help => member.tell(guide.help)
      :rules => member.tell(guide.rules)
      :quit => return connection.send("{member.take_outbox().text}Goodbye.\n")
    }
  }
}

// Returns none if there may be output to send first. A line that's too long doesn't cost a member
// their place. It's dropped a piece at a time, so that their news doesn't wait for its end, and
// `is_skipping` is set until then.
fn read_line_or_news(
  edit connection: listener.Connection,
  member: Member,
  edit is_skipping: Bool,
) -> Text? {
  line = connection.read_line_or(
    max_line_size,
    member.news(),
    () => member.has_output(),
  ) catch :too_long {
    connection.skip(max_line_size)
    is_skipping = true
    return none
  }

  bytes = try line
  if not is_skipping { return bytes.utf8_lossy() }

  is_skipping = false
  member.tell("That line is too long.\n")
  none
}

// The listener calls this whenever a connection ends, unless handle_connection returned normally.
pub fn send_goodbye(socket: net.Conn, reason: listener.EndReason) {
  goodbye = match reason {
    :full => "The server is full.\n"
    :draining => "The server is shutting down.\n"
    :idle => "You were quiet for too long.\n"
    :too_long => "That line is too long.\n"
    :stopped(_) | :closed | :aborted => return
  }

  _ = Net.write(socket, goodbye)
}
