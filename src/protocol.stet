// Turns a member's line into a request.
import unicode
import ./refusal { Refusal }

table Verb | arguments: Str | purpose: Str {
  help     | ""             | "list these commands"
  quit     | ""             | "leave (your wheels go on aging)"
}

pub type Request = help | quit

fn Verb.form(self) -> Text { "{@name} {@arguments}".trim_end() }

pub fn help() -> Text {
  unicode.format_table(Verb.all.map(verb => [verb.form(), verb.purpose]), [])
}

pub fn parse(line: Str) -> Request {
  lowered = line.lower_ascii()
  words = lowered.words().list()
  verb = Verb.from_name(words.first() else "") else fail Refusal.unknown_command
  parse_arguments(verb, words[1..]) else fail Refusal.usage(verb.form())
}

fn parse_arguments(verb: Verb, words: [Str]) -> Request? {
  match (verb, words) {
    (:help, []) => :help
    (:quit, []) => :quit
    else => none
  }
}

expect parse(" HELP ") == :help
expect parse("help me") fails :usage("help")
expect parse("dance") fails :unknown_command
