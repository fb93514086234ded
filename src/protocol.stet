// Turns a member's line into a request.
import unicode
import ./floor { OfferId, WheelId }
import ./layout { Shelf, parse_shelf }
import ./molds { Mold }
import ./refusal { Refusal }
import ./styles { Style }

table Verb  | arguments: Str              | purpose: Str {
  status    | ""                          | "see your purse, your wheels and what they need"
  map       | ""                          | "see who is on which shelf"
  look      | "WHEEL or SHELF"            | "look at any shelf or wheel, even a finished one"
  diary     | "WHEEL"                     | "read a wheel's record, day by day"
  styles    | ""                          | "see what the judges want, and how to get it"
  make      | "CULTURE SHELF"             | "press a wheel: white, blue, red, grey or plain"
  turn      | "WHEEL"                     | "turn your wheel, at least every third day"
  wash      | "WHEEL"                     | "brush your wheel with brine: feeds red, checks other molds"
  sample    | "WHEEL [STYLE]"             | "taste your wheel (a third bore and later ones cost points)"
  rinse     | ""                          | "clean your brush, which carries mold between wheels"
  scrub     | "WHEEL"                     | "clean the board under your wheel"
  move      | "WHEEL SHELF"               | "carry your wheel to a free shelf"
  swap      | "MINE THEIRS"               | "offer to trade shelves with another member's wheel"
  offers    | ""                          | "list your open offers"
  accept    | "OFFER"                     | "agree to a swap"
  decline   | "OFFER"                     | "turn an offer down, or take yours back"
  entrust   | "WHEEL NAME DAY FEE [wash]" | "let NAME turn (and wash) your wheel through DAY, for FEE a day"
  release   | "WHEEL"                     | "end those terms, as the wheel's owner or its tender"
  fairs     | ""                          | "see the coming fairs, and their entries"
  promise   | "WHEEL STYLE DAY"           | "enter your wheel in the fair on that day, for good"
  sell      | "WHEEL"                     | "take your wheel to market, as whichever style pays best"
  news      | ""                          | "read your latest notices again"
  standings | ""                          | "see the richest members"
  help      | ""                          | "list these commands"
  quit      | ""                          | "leave (your wheels go on aging)"
}

pub type Query =
  | help
  | map
  | wheel(WheelId)
  | shelf(Shelf)
  | diary(WheelId)
  | status
  | news
  | standings
  | fairs
  | styles
  | offers

pub type Command =
  | make(culture: Mold?, shelf: Shelf)
  | turn(WheelId)
  | wash(WheelId)
  | sample(WheelId, Style?)
  | rinse
  | scrub(WheelId)
  | move(WheelId, Shelf)
  | swap(mine: WheelId, theirs: WheelId)
  | accept(OfferId)
  | decline(OfferId)
  | promise(wheel: WheelId, style: Style, fair_day: Int)
  | sell(WheelId)
  | entrust(wheel: WheelId, name: Text, last_day: Int, fee: Int, may_wash: Bool)
  | release(WheelId)

pub type Request = query(Query) | command(Command) | quit

fn Verb.form(self) -> Text { "{@name} {@arguments}".trim_end() }

pub fn help() -> Text {
  unicode.format_table(Verb.all.map(verb => [verb.form(), verb.purpose]), [])
}

pub fn parse(line: Str) -> Request {
  lowered = line.lower_ascii()
  words = lowered.words().list()
  verb = Verb.from_name(words.first() else "") else fail Refusal.unknown_command
  parse_arguments(verb, words[1..]) else fail Refusal.usage(verb.form())
}

fn parse_arguments(verb: Verb, words: [Str]) -> Request? {
  match (verb, words) {
    (:status, []) => :query(:status)
    (:map, []) => :query(:map)
    (:look, [word]) if parse_shelf(word) is some(shelf) => :query(:shelf(shelf))
    (:look, [wheel]) => :query(:wheel(try parse_wheel(wheel)))
    (:diary, [wheel]) => :query(:diary(try parse_wheel(wheel)))
    (:styles, []) => :query(:styles)
    (:make, ["plain", shelf]) => :command(:make(none, try parse_shelf(shelf)))
    (:make, [mold, shelf]) => :command(:make(try Mold.from_name(mold), try parse_shelf(shelf)))
    (:turn, [wheel]) => :command(:turn(try parse_wheel(wheel)))
    (:wash, [wheel]) => :command(:wash(try parse_wheel(wheel)))
    (:sample, [wheel]) => :command(:sample(try parse_wheel(wheel), none))
    (:sample, [wheel, style]) =>
      :command(:sample(try parse_wheel(wheel), try Style.from_name(style)))
    (:rinse, []) => :command(:rinse)
    (:scrub, [wheel]) => :command(:scrub(try parse_wheel(wheel)))
    (:move, [wheel, shelf]) => :command(:move(try parse_wheel(wheel), try parse_shelf(shelf)))
    (:swap, [mine, theirs]) => :command(:swap(try parse_wheel(mine), try parse_wheel(theirs)))
    (:offers, []) => :query(:offers)
    (:accept, [offer]) => :command(:accept(OfferId(try offer.to_int())))
    (:decline, [offer]) => :command(:decline(OfferId(try offer.to_int())))
    (:entrust, [wheel, name, day, fee]) | (:entrust, [wheel, name, day, fee, "wash"]) => {
      may_wash = words.size == 5
      :command(:entrust(try parse_wheel(wheel), name, try day.to_int(), try fee.to_int(), may_wash))
    }
    (:release, [wheel]) => :command(:release(try parse_wheel(wheel)))
    (:fairs, []) => :query(:fairs)
    (:promise, [wheel, style, day]) => {
      :command(:promise(try parse_wheel(wheel), try Style.from_name(style), try day.to_int()))
    }
    (:sell, [wheel]) => :command(:sell(try parse_wheel(wheel)))
    (:news, []) => :query(:news)
    (:standings, []) => :query(:standings)
    (:help, []) => :query(:help)
    (:quit, []) => :quit
    else => none
  }
}

fn parse_wheel(word: Str) -> WheelId? { WheelId(try word.trim_prefix("#").to_int()) }

expect parse(" HELP ") == :query(:help)
expect parse("help me") fails :usage("help")
expect parse("dance") fails :unknown_command
