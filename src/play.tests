// Helpers for tests that play the game on a State, with no server.
import ./commands
import ./makers { Name }
import ./night
import ./protocol
import ./state { State }
import ./views

// A cave whose members are ann, bo and cy.
pub fn new_cave() -> State {
  var cave = State.new()
  for name in ["ann", "bo", "cy"] { cave.add_maker(name, "hash") }
  cave
}

// Runs a line as the server would, so a refusal leaves the cave as it was.
pub fn say(edit cave: State, maker: Name, line: Str) -> Text {
  match protocol.parse(line) {
    :query(query) => views.show(cave, maker, query)
    :command(command) => {
      var draft = copy cave
      reply = commands.run(edit draft, maker, command)
      cave = draft
      reply
    }
    :quit => ""
  }
}

pub fn play(edit cave: State, maker: Name, lines: [Str]) {
  for line in lines { _ = say(edit cave, maker, line) }
}

pub fn pass_nights(edit cave: State, count: Int) {
  for _ in 0..count { night.pass(edit cave) }
}
