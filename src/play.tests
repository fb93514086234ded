// Helpers that several files of tests share. Most play the game on a State, with no server.
import server/saved_state
import ./commands
import ./failures { Failure }
import ./floor { WheelId }
import ./life { Condition, Life }
import ./makers { Name }
import ./night
import ./protocol
import ./state { State }
import ./verdicts
import ./views

// A cave whose members are ann, bo and cy.
pub fn new_cave() -> State {
  var cave = State.new()
  for name in ["ann", "bo", "cy"] { cave.add_maker(name, "hash") }
  cave
}

pub fn broken_rule(before: State, after: State) -> Text? {
  var tx = saved_state.fake_tx("", Moment.epoch())
  saved_state.run_rules(before, after, edit tx)
  tx.broken_rule.map(rule => "{rule.reason}")
}

// Runs a line as the server would, so a refusal leaves the cave as it was.
pub fn say(edit cave: State, maker: Name, line: Str) -> Text {
  match protocol.parse(line) {
    :query(query) => views.show(cave, maker, query)
    :command(command) => {
      var draft = copy cave
      text = commands.run(edit draft, maker, command)
      expect broken_rule(cave, draft) is none
      cave = draft
      text
    }
    :quit => ""
  }
}

// The reply as a member reads it, even if it's a refusal.
pub fn reply(edit cave: State, maker: Name, line: Str) -> Text {
  say(edit cave, maker, line) catch refusal { Failure.refused(refusal).answer() }
}

pub fn play(edit cave: State, maker: Name, lines: [Str]) {
  for line in lines { _ = say(edit cave, maker, line) }
}

pub fn pass_nights(edit cave: State, count: Int) {
  for _ in 0..count {
    before = copy cave
    night.pass(edit cave)
    expect broken_rule(before, cave) is none
  }
}

// Passes nights, while every wheel is turned by its owner on day 1 and every `turn_every` days
// after.
pub fn age(edit cave: State, nights: Int, turn_every: Int = 3) {
  for _ in 0..nights {
    if (cave.today - 1) % turn_every == 0 {
      for wheel in cave.floor.wheels() {
        play(edit cave, cave.floor.spots[wheel].owner, ["turn {wheel}"])
      }
    }

    pass_nights(edit cave, 1)
  }
}

// Sells a wheel with none of the checks that `sell` and `State.rules` would make.
pub fn send_to_market(edit cave: State, wheel: WheelId) {
  _ = cave.finish(wheel, verdicts.at_market(cave.life(wheel)))
}

// The wheel as it was on the morning of its day `at`.
pub fn rewound(life: Life, at: Int) -> Condition {
  Life { ..life, days: copy life.days[..at] }.condition()
}

// The lines of a reply, with one space between words.
pub fn squeezed(text: Str) -> List<Text> { text.lines().map(line => line.words().list().join(" ")) }
