// Helpers for tests that play the game on a State, with no server.
import server/saved_state
import ./commands
import ./makers { Name }
import ./night
import ./protocol
import ./state { State }
import ./views

// A cave whose members are ann, bo and cy.
pub fn new_cave() -> State {
  var cave = State.new()
  for name in ["ann", "bo", "cy"] { cave.add_maker(name, "hash") }
  cave
}

pub fn broken_rule(before: State, after: State) -> Text? {
  var tx = saved_state.fake_tx("", Moment.epoch())
  saved_state.run_rules(before, after, edit tx)
  tx.broken_rule.map(rule => "{rule.reason}")
}

// Runs a line as the server would, so a refusal leaves the cave as it was.
pub fn say(edit cave: State, maker: Name, line: Str) -> Text {
  match protocol.parse(line) {
    :query(query) => views.show(cave, maker, query)
    :command(command) => {
      var draft = copy cave
      text = commands.run(edit draft, maker, command)
      expect broken_rule(cave, draft) is none
      cave = draft
      text
    }
    :quit => ""
  }
}

// The reply as a member reads it, even if it's a refusal.
pub fn reply(edit cave: State, maker: Name, line: Str) -> Text {
  say(edit cave, maker, line) catch refusal { "No: {refusal.explanation()}" }
}

pub fn play(edit cave: State, maker: Name, lines: [Str]) {
  for line in lines { _ = say(edit cave, maker, line) }
}

pub fn pass_nights(edit cave: State, count: Int) {
  for _ in 0..count {
    before = copy cave
    night.pass(edit cave)
    expect broken_rule(before, cave) is none
  }
}
