// These tests run the real main on a simulated network, disk and clock.
import tasks
import server/scenarios { checkpoint, power_loss, send_sigterm, start, write_bytes }
import server/scenarios { kill, move_clock, set_disk_fault, wait, write_bytes_until }
import ./play { squeezed }

with scenarios

// ## Talking to the server

fn with_server(scenario: fn()) {
  scenarios.run(main, settings: ["--listen", "127.0.0.1:8090", "--day", "1h"], scenario)
}

// Sends text on the named connection, which stays open, and returns all up to the end of a reply.
fn exchange(connection: Str, text: [u8]) -> Text {
  reply = write_bytes_until(connection, text, 10s, so_far => so_far.bytes().contains("\n\n"))
  reply.bytes().utf8_lossy().trim_end()
}

fn send(connection: Str, line: [u8]) -> Text { exchange(connection, concat([line, "\n"])) }

fn listen(connection: Str) -> Text { write_bytes(connection, "", 1s).bytes().utf8_lossy() }

// Opens a connection, and sends its first line once the greeting has come.
fn knock(connection: Str, line: [u8]) -> Text {
  _ = exchange(connection, "")
  send(connection, line)
}

// Signs in on a new connection. This is one reply, so it shows the cave at one moment.
fn status_of(name: Str, connection: Str) -> List<Text> {
  (welcome, _news) = knock(connection, "login {name} curds-and-whey").cut_text("\n\n")
  squeezed(welcome)[1..]
}

fn sleep_through(nights: Int) {
  for _ in 0..nights {
    move_clock(1h)
    wait(3s)
  }
}

// ## Caves to start from

// Makes members, each on a connection of their own name.
fn join(names: [Str]) {
  for name in names {
    expect knock(name, "join {name} curds-and-whey").starts_with("Welcome")
  }
}

// Ann and Bo join. She makes #1 on A1, and he makes #2 on F12.
fn make_two_wheels() {
  join(["ann", "bo"])
  _ = send("ann", "make white a1")
  _ = send("bo", "make blue f12")
}

// Cy offers to trade his #2 on F5 with Ann's #1 on C6.
fn open_cys_offer() {
  join(["ann", "bo", "cy"])
  _ = send("ann", "make white c6")
  for line in ["make blue f5", "swap 2 1"] { _ = send("cy", line) }
  expect listen("ann") == "* {cys_offer(1, "F5")} To agree, `accept 1`.\n"
}

fn cys_offer(number: Int, shelf: Str) -> Text {
  "Offer {number}: cy's #2 on {shelf} would trade shelves with ann's #1 on C6."
}

// ## A whole game

test "the first cheese in README.md comes out as it's shown there" {
  headline = "#1 scored 91 as bloomy: gold and best in show at the Blossom Fair, for 134 coins."
  with_server(() => {
    join(["ann"])
    for line in ["make white c6", "make blue b6", "promise 1 bloomy 14"] { _ = send("ann", line) }
    for day in [4, 7, 10, 13] {
      sleep_through(3)
      expect listen("ann").ends_with("* Day {day} dawns. Time to turn #1 and #2.\n")
      for line in ["turn 1", "turn 2"] { _ = send("ann", line) }
    }

    sleep_through(1)
    expect listen("ann") == "* Day 14 dawns.\n* {headline} See `look 1`.\n"
    expect send("ann", "look 1") == """
      {headline}
      Made by ann on day 1, and aged 13 days. A fine example.
      The wheel is evenly shaped. It wears white bloom (89%) and blue mold (7%).
      The paste is soft and spoonable. It tastes of sweet butter, field mushrooms and a peppery prickle.
      As bloomy, it's 92% ripe, and its moisture is 51% (ideally 49%).
      Marks: 91 (rind -6, moisture -3).
      What shaped it:
        Days 1-13: on C6, in the middle of the cave, it dried 8.2% and ripened 92%.
        Days 1-11: stray blue came through the air from #2 on B6.
        Days 4-8: the white bloom spread from 20% to 83% of the rind.
        Days 9-13: the blue mold spread from 2% to 7% of the rind.
      """
  })
}

// ## Joining and signing in

test "joining takes a plain name and a good password" {
  with_server(() => {
    expect exchange("a", "").starts_with("You are at the door")
    expect send("a", "join ann") == "No: say it as `join NAME PASSWORD`."
    expect send("a", "join a*n curds-and-whey") == "No: a name is 2 to 16 letters, from a to z."
    expect send("a", "join ann short").starts_with("No: ")
    expect send("a", "join Ann curds-and-whey\r").starts_with("Welcome, ann.")

    power_loss()
    start([])
    expect knock("b", "join ann other-password") == "No: that name is taken."
  })
}

test "a member gets back in with the right password only" {
  with_server(() => {
    _ = knock("a", "join ann curds-and-whey")
    expect send("a", "dance") == "No: that isn't a command. Try `help`."
    expect send("a", "\nhelp").contains("quit")
    expect write_bytes("a", "quit\n", 1s).is_closed()

    for guess in ["login ann CURDS-AND-WHEY", "login bo curds-and-whey"] {
      _ = exchange(guess, "")
      reply = write_bytes(guess, "{guess}\nhelp\n", 5s)
      expect reply.bytes() == "No: that name and password don't match.\n\n" and reply.is_closed()
    }

    expect knock("b", "login ANN curds-and-whey").starts_with("Welcome, ann.")
  })
}

test "a password from a client that doesn't send UTF-8 isn't matched by another word" {
  // These are two Russian words in Windows-1251, with no letter in the same place.
  password: List<u8> = [0xf1, 0xfb, 0xf0, 0xee, 0xe2, 0xe0, 0xf0, 0xed, 0xff]
  guess: List<u8> = [0xe2, 0xe7, 0xeb, 0xe0, 0xec, 0xfb, 0xe2, 0xe0, 0xfe]
  with_server(() => {
    _ = knock("ivan", concat(["join ivan ", password]))
    expect knock("stranger", concat(["login ivan ", guess]))
      == "No: that name and password don't match."
  })
}

// Either a character or a raw byte, so that a drawn password may be in any encoding.
type Keystroke = typed(Char) | raw(u8)
type Keystrokes = List<Keystroke> where it.size <= 40

test "a password that's accepted lets its member in, and one with a wrong byte doesn't" (
  keystrokes: Keystrokes,
  pick: u8,
) {
  var password = copy "curds-and-whey".bytes
  for keystroke in keystrokes {
    match keystroke {
      :typed(char) => password.extend("{char}")
      :raw(byte) => password.push(byte)
    }
  }

  password.retain(byte => not byte.is_space())  // A password is one word.
  var guess = copy password
  at = guess.size - 1 - Int(pick) % guess.size
  guess[at] = if guess[at] == 0xff { 0xfe } else { 0xff }

  with_server(() => {
    has_joined = knock("ann", concat(["join ann ", password])).starts_with("Welcome")
    expect knock("stranger", concat(["login ann ", guess]))
      == "No: that name and password don't match."
    expect knock("again", concat(["login ann ", password])).starts_with("Welcome") == has_joined
    if password.utf8() is some(text) and not text.contains("\u{fffd}") { expect has_joined }
  })
}

test "a member who joined with the longest line that's allowed can get back in" {
  password = "q".repeat(256 - "join ann ".size)
  with_server(() => {
    has_joined = knock("ann", "join ann {password}").starts_with("Welcome")
    expect knock("again", "login ann {password}").starts_with("Welcome") == has_joined
  })
}

test "whatever the lengths of a name and a password, whoever joins can get back in" {
  name = "n".repeat(each(2, 16))
  size = each(each(16, 100), each(230..=250))
  password = "é".repeat(size / 2) + "q".repeat(size % 2)
  with_server(() => {
    has_joined = knock("first", "join {name} {password}").starts_with("Welcome")
    expect knock("again", "login {name} {password}").starts_with("Welcome") == has_joined

    // This much fits on a `login` line with any name.
    if size <= 233 { expect has_joined }
  })
}

test "a password is never logged or sent back" {
  with_server(() => {
    since = checkpoint()
    replies = [
      knock("a", "join ann curds-and-whey"),
      send("a", "login ann curds-and-whey"),
      knock("b", "join ann curds-and-whey"),
      send("b", "join curds-and-whey"),
      send("b", "login ann curds-and-whey"),
      knock("c", "login bo curds-and-whey"),
      knock("d", "curds-and-whey"),
    ]
    expect not replies.any(reply => reply.contains("curds"))
    expect since.places_reached("curds-and-whey").is_empty()
  })
}

test "a connection acts as the member who signed in on it" {
  with_server(() => {
    join(["ann", "bo"])
    _ = send("ann", "make white a1")
    _ = knock("again", "login bo curds-and-whey")
    for connection in ["bo", "again"] {
      expect send(connection, "move 1 c6") == "No: that wheel isn't yours."
    }

    expect send("ann", "move 1 c6") == "You carry #1 to C6."
  })
}

// ## Members who act at once

test "when two people join under one name at once, only one gets it" {
  with_server(() => {
    replies = simulate(only: [], () => {
      tasks.map_index(2, i => knock("client-{i}", "join ann curds-and-whey"))
    })

    expect replies.count(reply => reply.starts_with("Welcome")) == 1
    expect replies.has("No: that name is taken.")
  })
}

test "when two members reach for one shelf at once, only one gets it" {
  with_server(() => {
    join(["ann", "bo"])
    _ = send("ann", "make white a1")
    (moved, made) = simulate(only: [], () => {
      tasks.all(() => send("ann", "move 1 c6"), () => send("bo", "make blue c6"))
    })

    expect [moved, made].count(reply => reply == "No: there's already a wheel on that shelf.") == 1
  })
}

test "when a swap is accepted as one of its wheels is moved, the terms still hold" {
  with_server(() => {
    make_two_wheels()
    _ = send("ann", "swap 1 2")
    (_, answer) = simulate(only: [], () => {
      tasks.all(() => send("ann", "move 1 c6"), () => send("bo", "accept 1"))
    })

    expect send("bo", "look 1").contains("ann's, on C6")
    shelf = if answer.contains("Swapped") { "A1" } else { "F12" }
    expect send("bo", "look 2").contains("bo's, on {shelf}.")
  })
}

test "when chores race with a change of tender, one fee is paid, under that tender's terms" {
  with_server(() => {
    join(["ann", "bo", "cy"])
    for line in ["make red c11", "entrust 1 bo 5 3"] { _ = send("ann", line) }
    (turned, _, washed) = simulate(
      only: [],
      () => tasks.all(
        () => send("bo", "turn 1"),
        () => send("ann", "entrust 1 cy 5 10 wash"),
        () => send("cy", "wash 1"),
      ),
    )

    (has_turned, has_washed) = (turned.contains("You turn"), washed.contains("You wash"))
    diary = send("ann", "diary 1")
    expect diary.contains("turned by bo") == has_turned
    expect diary.contains("washed by cy") == has_washed

    (to_bo, to_cy) = if has_turned { (3, 0) } else if has_washed { (0, 10) } else { (0, 0) }
    for (name, coins) in [("ann", 90 - to_bo - to_cy), ("bo", 100 + to_bo), ("cy", 100 + to_cy)] {
      expect status_of(name, "{name} again")[0].contains("You have {coins} coins.")
    }
  })
}

// ## Restarts

test "days pass while the server runs, and a long stop costs one night" {
  with_server(() => {
    join(["ann"])
    _ = send("ann", "make white a1")
    sleep_through(2)
    expect send("ann", "look 1").contains("It's 2 days old.")

    kill()
    move_clock(50h)
    start([])
    wait(3s)
    _ = knock("again", "login ann curds-and-whey")
    expect send("again", "look 1").contains("It's 3 days old.")
  })
}

const others_are_open = "No: no such offer is open to you. See `offers`.\nThese are still open:"

test "an offer that went with its wheel outlasts a restart" {
  with_server(() => {
    open_cys_offer()
    _ = send("cy", "move 2 e5")

    power_loss()
    start([])
    for (name, line) in [("ann", "accept 1"), ("cy", "decline 1")] {
      expect status_of(name, "{name} again")[2..] == [cys_offer(2, "E5")]
      expect send("{name} again", line) == "{others_are_open}\n{cys_offer(2, "E5")}"
      expect send("{name} again", "offers") == cys_offer(2, "E5")
    }

    expect send("ann again", "news").lines().size == 1
    _ = send("cy again", "move 2 f5")
    expect send("ann again", "offers") == cys_offer(3, "F5")
  })
}

test "terms, and the fee that was paid today, outlast a restart" {
  with_server(() => {
    join(["ann", "bo", "cy"])
    for line in ["make red c11", "entrust 1 bo 5 3 wash"] { _ = send("ann", line) }
    expect listen("bo") == "* bo may turn and wash ann's #1 through day 5, for 3 coins a day.\n"
    expect send("bo", "turn 1") == "You turn #1 onto its other face.\nann pays you 3 coins."
    _ = send("ann", "entrust 1 cy 5 10 wash")
    expect listen("bo") == "* bo no longer tends ann's #1.\n"

    power_loss()
    start([])
    _ = knock("again", "login cy curds-and-whey")
    expect send("again", "wash 1") == "You wash #1 with brine. Your brush is now: 2% red."
  })
}

// ## Crashes
// Each of these runs many times, with a crash, a power loss or a bad disk at each step of the save.

test "whatever fails, a swap happens whole or not at all, and a confirmed one is kept" {
  with_server(() => {
    make_two_wheels()
    _ = send("ann", "swap 1 2")
    answer = simulate(() => send("bo", "accept 1"))

    _ = knock("again", "login bo curds-and-whey")
    (door, corner) = (send("again", "look a1"), send("again", "look f12"))
    was_saved = door.contains("#2 is bo's") and corner.contains("#1 is ann's")
    was_dropped = door.contains("#1 is ann's") and corner.contains("#2 is bo's")
    expect was_saved or (was_dropped and not answer.contains("Swapped"))
  })
}

test "whatever fails, a wheel and its offer move together, and a confirmed move is kept" {
  with_server(() => {
    open_cys_offer()
    answer = simulate(() => send("cy", "move 2 e5"))

    seen = status_of("cy", "again")
    was_saved = seen[1].starts_with("#2 E5") and seen[2..] == [cys_offer(2, "E5")]
    was_dropped = seen[1].starts_with("#2 F5") and seen[2..] == [cys_offer(1, "F5")]
    expect was_saved or (was_dropped and not answer.contains("You carry"))
  })
}

// The number of an offer that was never saved could be given to other terms.
test "whatever fails, a refusal that races with a move lists only an offer that was saved" {
  with_server(() => {
    open_cys_offer()
    (_, answer) = simulate(() => {
      tasks.all(() => send("cy", "move 2 e5"), () => send("ann", "accept 9"))
    })

    was_saved = status_of("ann", "again").has(cys_offer(2, "E5"))
    expect was_saved or not answer.contains("Offer 2")
  })
}

test "whatever fails, a night with its rent, fair and prize happens whole, and only once" {
  set_time_limit(120s)
  with_server(() => {
    join(["ann"])
    for line in ["make white c6", "promise 1 bloomy 14", "make plain f1"] { _ = send("ann", line) }
    sleep_through(12)
    dusk = status_of("ann", "before")
    expect dusk[0].starts_with("Day 13. You have 56 coins.") and dusk.size == 3

    heard = simulate(() => {
      sleep_through(1)
      listen("before")
    })

    // The night costs 2 coins in rent, and #1 wins 119.
    dawn: List<Text> = [
      "Day 14. You have 173 coins. Your brush: clean.",
      "#2 F1 13 days clean not promised turn it today",
    ]
    seen = status_of("ann", "after")
    expect seen == dawn or (seen == dusk and not heard.contains("Day 14"))

    // A night that wasn't saved is tried again within a minute, and one that was isn't repeated.
    wait(70s)
    power_loss()
    start([])
    wait(3s)
    expect status_of("ann", "later") == dawn
    expect send("later", "look c6").ends_with("Board: 48% white.\nIt's free.")
    expect send("later", "news")
      == "Day 14: #1 scored 76 as bloomy: silver and best in show at the Blossom Fair, for 119 coins. See `look 1`."
  })
}

test "whatever fails, a confirmed sale is kept, and selling again doesn't pay twice" {
  with_server(() => {
    join(["ann"])
    _ = send("ann", "make white c6")
    sleep_through(10)
    answer = simulate(() => send("ann", "sell 1"))

    _ = knock("again", "login ann curds-and-whey")
    retry = send("again", "sell 1")
    was_saved = retry == "No: there's no such wheel in the cave."
    expect was_saved or (retry.contains("sold at market") and not answer.contains("sold at market"))

    power_loss()
    start([])
    expect status_of("ann", "later")[0].starts_with("Day 11. You have 108 coins.")
    expect send("later", "look 1").contains("sold at market, for 28 coins.")
  })
}

test "whatever fails, a chore is saved with its fee, and trying again doesn't pay twice" {
  with_server(() => {
    join(["ann", "bo"])
    for line in ["make white c6", "entrust 1 bo 5 3"] { _ = send("ann", line) }
    answer = simulate(() => send("bo", "turn 1"))

    _ = knock("again", "login bo curds-and-whey")
    retry = send("again", "turn 1")
    was_saved = retry == "No: that's been done to this wheel today."
    expect was_saved or (retry.contains("pays you") and not answer.contains("pays you"))
    expect squeezed(send("again", "standings")) == ["1 bo 103", "2 ann 87"]
    expect send("again", "diary 1").ends_with("turned by bo")
  })
}

// ## News

test "a member who's only listening hears of offers, dawns and verdicts" {
  with_server(() => {
    make_two_wheels()
    _ = send("ann", "promise 1 bloomy 7")
    _ = send("bo", "swap 2 1")
    expect listen("ann")
      == "* Offer 1: bo's #2 on F12 would trade shelves with ann's #1 on A1. To agree, `accept 1`.\n"
    _ = send("ann", "accept 1")
    expect listen("bo").starts_with("* ann accepted offer 1. Swapped")

    sleep_through(3)
    expect listen("ann") == "* Day 2 dawns.\n* Day 3 dawns.\n* Day 4 dawns. Time to turn #1.\n"
    sleep_through(3)
    expect listen("ann").ends_with("no ribbon at the Carnival, for 0 coins. See `look 1`.\n")
    expect not listen("bo").contains("#1")
  })
}

test "offers don't push a verdict out of the news, before or after a restart" {
  verdict: List<Text> = [
    "Day 14: #1 scored 76 as bloomy: silver and best in show at the Blossom Fair, for 119 coins. See `look 1`.",
  ]
  terms = "bo's #3 on F1 would trade shelves with ann's #2 on A1"
  offers = List.filled_by(20, at => "Day 14: Offer {at + 1}: {terms}. To agree, `accept {at + 1}`.")
  with_server(() => {
    join(["ann", "bo"])
    for line in ["make white c6", "promise 1 bloomy 14", "make plain a1"] { _ = send("ann", line) }
    _ = send("bo", "make plain f1")
    sleep_through(13)
    for _ in 0..20 { _ = send("bo", "swap 3 2") }
    _ = knock("back", "login ann curds-and-whey")
    expect send("back", "news") == (verdict + offers).join("\n")

    _ = send("bo", "decline 20")
    expect listen("back") == "* bo called off offer 20.\n"
    latest = (verdict + offers[1..] + ["Day 14: bo called off offer 20."]).join("\n")
    expect send("back", "news") == latest

    power_loss()
    start([])
    _ = knock("later", "login ann curds-and-whey")
    expect send("later", "news") == latest
  })
}

// ## The limit on offers

test "a member may make just twenty offers at once, whatever is refused in between" {
  (slip, refusal) = each(
    ("swap 1 2", "No: that wheel isn't yours."),
    ("swap 2 2", "No: both wheels are yours. Use `move`."),
    ("swap 2 9", "No: there's no such wheel in the cave."),
    ("swap 9 1", "No: there's no such wheel in the cave."),
    ("swap 2", "No: say it as `swap MINE THEIRS`.\nA wheel goes by its number."),
  )
  with_server(() => {
    make_two_wheels()
    for _ in 0..20 {
      expect send("bo", slip) == refusal
      expect send("bo", "swap 2 1").starts_with("Offer")
    }

    expect send("bo", "swap 2 1") == "No: you've made a lot of offers. Wait a minute."
  })
}

test "entrusting shares the limit on offers, and doesn't count if it's refused" {
  with_server(() => {
    make_two_wheels()
    for _ in 0..10 {
      expect send("bo", "entrust 2 ann 5 11") == "No: a fee is 0 to 10 coins."
      expect send("bo", "entrust 2 ann 5 1").starts_with("ann may turn")
      expect send("bo", "swap 2 1").starts_with("Offer")
    }

    for line in ["entrust 2 ann 5 1", "swap 2 1"] {
      expect send("bo", line) == "No: you've made a lot of offers. Wait a minute."
    }
  })
}

test "a spent limit on offers comes before any other fault, and doesn't stop a release" {
  with_server(() => {
    join(["ann", "bo", "cy"])
    for line in ["make red c9", "wash 1", "entrust 1 bo 5 1"] { _ = send("ann", line) }
    _ = listen("bo")
    expect send("bo", "wash 1") == "No: you may only turn that wheel."

    for _ in 0..19 {
      expect send("ann", "entrust 1 bo 5 1").starts_with("bo may turn")
    }

    expect send("ann", "entrust 9 zed 99 99") == "No: you've made a lot of offers. Wait a minute."
    expect send("ann", "release 1") == "bo no longer tends ann's #1."
  })
}

test "an offer goes with any number of moves, which don't count as offers" {
  with_server(() => {
    open_cys_offer()
    expect send("cy", "move 2 c6") == "No: there's already a wheel on that shelf."
    expect send("cy", "offers") == cys_offer(1, "F5")
    for number in 2..=31 {
      shelf = if number % 2 == 0 { "E5" } else { "E6" }
      expect send("cy", "move 2 {shelf}")
        == "You carry #2 to {shelf}.\nYour offer to ann goes with it, as offer {number}."
    }

    expect send("cy", "offers") == cys_offer(31, "E6")
    expect listen("ann") == ""
    expect send("cy", "make grey a1").starts_with("You press wheel #3")
    expect send("cy", "swap 3 1").starts_with("Offer 32: ")
  })
}

// ## The limit on joins

fn nth_name(n: Int) -> Text {
  n.zero_pad(2).bytes.map(digit => digit - '0' + 'a').utf8_lossy()
}

test "an address may join just a hundred times at once, whatever is refused in between" {
  slip =
    each("join aa curds-and-whey", "join zo short", "join zo password", "join z whey-and-curds")
  with_server(() => {
    for n in 0..100 {
      name = nth_name(n)
      _ = exchange(name, "")
      if n > 0 { expect send(name, slip).starts_with("No: ") }
      expect send(name, "join {name} curds-and-whey").starts_with("Welcome")
    }

    expect knock("late", "join late curds-and-whey")
      == "No: a lot of members have joined from your address. Wait a few minutes."
  })
}

// ## Those limits, when the disk fails

const not_just_now = "No: the cave can't do that just now. Try again later."

test "swaps and terms that are refused while the cave can't save don't count as offers" {
  terms = "ann's #1 on C6 would trade shelves with bo's #2 on F5"
  offers = List.filled_by(20, at => "Offer {at + 1}: {terms}.\nNothing moves until bo accepts.\n\n")
  with_server(() => {
    join(["ann", "bo", "cy"])
    _ = send("ann", "make white c6")
    _ = send("bo", "make blue f5")
    set_disk_fault(:full)
    for line in ["swap 1 2", "entrust 1 bo 5 1"] {
      for _ in 0..25 { expect send("ann", line) == not_just_now }
    }

    set_disk_fault(:ok)
    expect write_bytes("ann", "swap 1 2\n".repeat(21), 1s).bytes().utf8_lossy()
      == "{offers.join("")}No: you've made a lot of offers. Wait a minute.\n\n"
  })
}

test "joins that are refused while the cave can't save don't shut their address out" {
  with_server(() => {
    join(["ann", "bo", "cy"])
    set_disk_fault(:full)
    _ = exchange("di", "")
    for _ in 0..100 { expect send("di", "join di curds-and-whey") == not_just_now }

    set_disk_fault(:ok)
    expect send("di", "join di curds-and-whey").starts_with("Welcome, di.")
  })
}

table DiskHealth | fault: scenarios.DiskFault {
  sound          | :ok
  cannot_write   | :full
  cannot_sync    | :error
}

table Attempt | line: Str {
  swap        | "swap 1 2"
  bad_swap    | "swap 2 1"
  entrust     | "entrust 1 bo 5 1"
  bad_entrust | "entrust 1 bo 5 11"
}

// These are over before the limit regains an offer, which takes ten seconds.
type Attempts = List<(Attempt, DiskHealth)> where it.size <= 30

test "whatever the disk does, a try counts as an offer unless it's answered No" (tries: Attempts) {
  with_server(() => {
    make_two_wheels()
    _ = knock("again", "login ann curds-and-whey")
    var counted = 0
    for (attempt, disk) in tries {
      set_disk_fault(disk.fault, optional: true)
      replies = tasks.map(["ann", "again"], connection => send(connection, attempt.line))
      counted += replies.count(reply => not reply.starts_with("No: "))
    }

    set_disk_fault(:ok)
    rest = write_bytes("ann", "swap 1 2\n".repeat(21), 1s).bytes().utf8_lossy()
    expect rest.count("Nothing moves") == 20 - counted
  })
}

test "whatever the disk does, a join counts unless it's answered No" {
  (disk, answer, left) = each(
    (DiskHealth.sound, "Welcome", 99),
    (DiskHealth.cannot_write, "No: ", 100),
    (DiskHealth.cannot_sync, "Trouble: ", 99),
  )
  with_server(() => {
    set_disk_fault(disk.fault)
    expect knock("first", "join first curds-and-whey").starts_with(answer)

    set_disk_fault(:ok)
    for n in 0..left { join([nth_name(n)]) }
    expect knock("late", "join late curds-and-whey")
      == "No: a lot of members have joined from your address. Wait a few minutes."
  })
}

// ## Closing a connection

// Sends text, and returns all that comes back before the server closes the connection.
fn last_words(connection: Str, text: Str) -> Text {
  reply = write_bytes(connection, text, 5s)
  expect reply.is_closed()
  reply.bytes().utf8_lossy()
}

test "the server says why it closes a connection" {
  with_server(() => {
    join(["ann", "bo", "cy"])
    _ = exchange("stranger", "")
    expect last_words("stranger", "hello\n")
      == "No: that isn't a way in. Say `join NAME PASSWORD` to become a member, or `login NAME PASSWORD`.\n\n"
    expect last_words("ann", "quit\n") == "Goodbye.\n\n"
    expect last_words("bo", "{"q".repeat(300)}\n") == "* That line is too long. Goodbye.\n"

    send_sigterm()
    expect last_words("cy", "") == "* The cave is closing for now.\n"
  })
}

test "a stranger's line that isn't a command closes the connection" {
  with_server(() => {
    _ = exchange("a", "")
    reply = write_bytes("a", "HELO\njoin ann curds-and-whey\n", 1s)
    expect reply.is_closed()
    expect knock("b", "join ann curds-and-whey").starts_with("Welcome, ann.")
  })
}

test "a line left half sent for five minutes closes a member's connection, and silence doesn't" {
  with_server(() => {
    join(["ann", "bo"])
    _ = write_bytes("ann", "make wh", 1s)
    wait(295s)
    expect listen("ann") == ""

    goodbye = write_bytes("ann", "", 5s)
    expect goodbye.bytes() == "* You were quiet for too long. Goodbye.\n" and goodbye.is_closed()
    expect send("bo", "offers") == "You have no open offers."
  })
}

test "a shutdown doesn't wait for an idle client" {
  with_server(() => {
    _ = knock("a", "join ann curds-and-whey")
    since = checkpoint()
    send_sigterm()
    expect since.exit_codes() == [0]
    expect checkpoint().at - since.at < 1000
  })
}
