// Handles one connection. A reply is some lines and then an empty one, and a change gets its reply
// only once it's on disk. News is sent between replies.
import net
import tasks
import server/account
import server/listener
import ./allowances
import ./commands
import ./door
import ./failures { Failure }
import ./makers { Name }
import ./news
import ./protocol
import ./refusal { Refusal }
import ./state { database }
import ./views
import ./wording

const max_line_size = 256

pub const options: listener.Options = listener.Options {
  idle_timeout: 5m,
  request_read_timeout: 5m,
  shutdown_timeout: 4s,
  limits: tasks.Limits { cpu: :per_slice(10s), memory: account.hash_memory_bytes + (32 << 20) },
}

pub fn handle_connection(edit connection: listener.Connection) {
  reply(edit connection, "You are at the door of the Shared Cheese Cave.\n{wording.how_to_enter}")
  name = admit(edit connection) else return
  serve_member(edit connection, name)
}

fn serve_member(edit connection: listener.Connection, name: Name) {
  var seen = news.bookmark(database.state(), name)
  welcome = "Welcome, {name}. Say `help` for the commands, and `news` for what you've missed."
  reply(edit connection, "{welcome}\n{views.status(database.state(), name)}")

  connection.idle_timeout = forever  // A member may only listen. TCP keepalive drops a dead one.
  loop {
    send_news(edit connection, name, edit seen)
    line = read_line_or_news(edit connection, name, seen) else continue
    if line.is_blank() { continue }

    answer = failures.attempt(() => respond(name, line)) catch failure { failure.answer() }
    reply(edit connection, answer else return reply(edit connection, "Goodbye."))
  }
}

fn send_news(edit connection: listener.Connection, name: Name, edit seen: news.Bookmark) {
  cave = database.state()
  text = news.since(cave, name, seen)
  seen = news.bookmark(cave, name)
  connection.send(text)
  connection.mark_idle()
}

// Returns none if there may be news before a whole line has come.
fn read_line_or_news(
  edit connection: listener.Connection,
  name: Name,
  seen: news.Bookmark,
) -> Text? {
  watch = database.watch(cave => news.bookmark(cave, name) != seen) catch _ {
    fail listener.EndReason.aborted
  }

  line = try connection.read_line_or(max_line_size, watch.key, () => watch.is_due())
  line.utf8_lossy()
}

// Returns the member who signed in, or none if the connection should close.
fn admit(edit connection: listener.Connection) -> Name? {
  loop {
    line = connection.read_line(max_line_size).utf8_lossy()
    words = line.words().list()
    if words.is_empty() {
      connection.mark_idle()
      continue
    }

    return failures.attempt(() => enter(connection, words)) catch failure {
      reply(edit connection, failure.answer())
      if shuts_the_door(failure) { return none }
      continue
    }
  }
}

// A connection gets one guess at a password. And a client whose line is no way in may be speaking
// another protocol, so its later lines mustn't run as commands.
fn shuts_the_door(failure: Failure) -> Bool { failure is :refused(:wrong_password | :not_a_way_in) }

fn enter(connection: listener.Connection, words: [Str]) -> Name {
  verb = words[0].lower_ascii()
  if verb != "join" and verb != "login" { fail Refusal.not_a_way_in }
  [_, name, password] = words else fail Refusal.usage("{verb} NAME PASSWORD")
  if verb == "join" { return door.join(connection.source(), name, password) }
  door.log_in(connection.socket, name, password)
}

// Returns the reply, or none if the member is leaving.
fn respond(maker: Name, line: Str) -> Text? {
  match protocol.parse(line) {
    :query(query) => views.show(database.state(), maker, query)
    :command(command) if command is :swap(_, _) | :entrust(_, _, _, _, _) =>
      allowances.offers.spend(maker, () => carry_out(maker, command))
    :command(command) => carry_out(maker, command)
    :quit => none
  }
}

fn carry_out(maker: Name, command: protocol.Command) -> Text {
  state.change(draft => commands.run(edit draft, maker, command))
}

fn reply(edit connection: listener.Connection, text: Str) {
  connection.send("{text.trim_end()}\n\n")
  connection.mark_idle()  // A shutdown doesn't wait for a connection that is between requests.
}

pub fn send_goodbye(socket: net.Conn, reason: listener.EndReason) {
  message = match reason {
    :full => "The cave is crowded. Come back later."
    :draining => "The cave is closing for now."
    :idle => "You were quiet for too long. Goodbye."
    :too_long => "That line is too long. Goodbye."
    :stopped(_) | :closed | :aborted => return
  }

  _ = Net.write(socket, "* {message}\n")
}
