# The Shared Cheese Cave

This is a game for a group of friends, who age cheeses in one cellar of 72 shelves. It runs as a server, and each player connects to it and types commands. The aim is to make fine cheeses, and to earn coins for them at the market and at the weekly fairs.

A cheese comes out of where it sat and who sat next to it. The cave is cool and drafty by the door, and damp in the back corners. Every wheel moistens the air beside it, and sheds its molds onto its neighbors and its board. Two of the seven styles can't be made without another wheel's mold. When a wheel is finished, the judges tell you how it tastes and which days made it so.

## Running it

Build the server with the Stet toolchain, and start it:

    stet build
    tmp/main --listen 127.0.0.1:7000 --data data --day 1m

The cave is saved in the `--data` folder, and `--day` is how long a day in it lasts. A cheese takes 14 to 38 days, so `20s` suits one sitting and `6h` suits a slow game among friends. Dawn comes at each multiple of `--day` on the UTC clock, so the first day after a start may be short.

Players connect with a line-by-line client, such as `nc 127.0.0.1 7000`.

To check a change to the code, run `stet prove --thorough` and then `stet test --thorough --scripts`. SPEC.md is the brief, and NOTES.md has the rules that this page leaves out.

## A first cheese

This game takes 13 minutes, and needs a new cave. After `stet build`, start one as the next minute begins, so that day 1 lasts a whole minute:

    sleep $((60 - $(date +%s) % 60))
    tmp/main --listen 127.0.0.1:7000 --data "$(mktemp -d)" --day 1m

Once it says that it's listening, run `nc 127.0.0.1 7000` in another terminal. Type each line that's marked with `>`, without the mark. These four have to be in before the first dawn:

    You are at the door of the Shared Cheese Cave.
    Say `join NAME PASSWORD` to become a member, or `login NAME PASSWORD`.

    > join ann curds-and-whey
    Welcome, ann. Say `help` for the commands, and `news` for what you've missed.
    Day 1. You have 100 coins. Your brush: clean.
    You have no wheels. Read `styles`, or try `make white c6`.

    > make white c6
    You press wheel #1 and set it on C6. The milk cost 10 coins.

    > make blue b6
    You press wheel #2 and set it on B6. The milk cost 10 coins.

    > promise 1 bloomy 14
    #1 is promised as bloomy to the Blossom Fair on day 14. It will be collected that morning.

You now have a white wheel that's bound for a fair, with a blue one beside it. Wait for the reminder, and turn them both that day:

    * Day 2 dawns.
    * Day 3 dawns.
    * Day 4 dawns. Time to turn #1 and #2.
    > turn 1
    You turn #1 onto its other face.

    > turn 2
    You turn #2 onto its other face.

Do the same on days 7, 10 and 13. The next dawn brings the verdict, and the judges' report shows what the blue neighbor cost you:

    * Day 14 dawns.
    * #1 scored 91 as bloomy: gold and best in show at the Blossom Fair, for 134 coins. See `look 1`.
    > look 1
    #1 scored 91 as bloomy: gold and best in show at the Blossom Fair, for 134 coins.
    Made by ann on day 1, and aged 13 days. A fine example.
    The wheel is evenly shaped. It wears white bloom (89%) and blue mold (7%).
    The paste is soft and spoonable. It tastes of sweet butter, field mushrooms and a peppery prickle.
    As bloomy, it's 92% ripe, and its moisture is 51% (ideally 49%).
    Marks: 91 (rind -6, moisture -3).
    What shaped it:
      Days 1-13: on C6, in the middle of the cave, it dried 8.2% and ripened 92%.
      Days 1-11: stray blue came through the air from #2 on B6.
      Days 4-8: the white bloom spread from 20% to 83% of the rind.
      Days 9-13: the blue mold spread from 2% to 7% of the rind.

## Playing on

Next time, come in with `login ann curds-and-whey`. `styles` gives a recipe for each cheese, `map` shows who is where, and `help` lists the other commands, such as `wash`, `sample`, `move` and `sell`. The recipes are for a new cave, so if an earlier wheel left mold on your wheel's board, clean it with `scrub`. A report names at most two sources for each mold, and `diary 1` has the rest.

A reply ends with an empty line. One that begins with `No:` is a refusal, and nothing has changed. One that begins with `Trouble:` means that the change may or may not have been saved. A line that begins with `*` is news, such as a dawn or an offer, and comes between replies.

### Swapping shelves

`swap 2 1` offers to trade your #2's shelf for that of another member's #1. Nothing moves until they `accept` it, and either of you may `decline`. If you move your wheel while you wait, the offer goes with it:

    move 2 e5
    You carry #2 to E5.
    Your offer to ann goes with it, as offer 2.

A move sends no notice, so the offer gets a new number and the old one stops working. That way, ann can't accept the shelf that she read about and be given another. `offers` and `status` show you both the new number and shelf. If either of you tries the old number, the refusal lists your offers that are still open.

Offers that others made for the wheel that you move lapse. So does any offer when either of its wheels is swapped or leaves the cave.

### Going away

    entrust 1 bo 13 2

That makes bo the tender of your #1, at once and through day 13, for 2 coins a day. He may `turn` it, and if you end the line with `wash`, he may also `wash` it, with his own brush and whatever mold is on it. The last day can be from today to 60 days ahead, and the fee from 0 to 10 coins.

You pay at his first chore of the day on that wheel, even if that puts you in debt, and a day with no chore costs nothing. The diary shows what he did, and `look` and `status` show the terms. The wheel is still yours to handle. Entrust it again to change the terms or the tender, or either of you can end them with `release 1`.

## Limits

Connections aren't encrypted, passwords included, so keep the server on a network that you trust, or behind a tunnel.

Anyone who can reach the server may join, so the cave is for a group whose members trust each other. One person with 18 accounts could take every shelf. And since a tender's fee is paid even by a member in debt, a spare account could pay its maker without end.

There are four other limits:
- Only 5,000 finished wheels are kept. Beyond that, the one with the lowest number is forgotten. `look` and `diary` then say that its record is gone, though its verdict may still be in your `news`.
- Someone who shares your address, as behind a tunnel, can hold off your sign-in with wrong passwords.
- A line left half sent for five minutes closes even a member's connection.
- After a crash, a save that's been cut short, as by a bad copy, may open as an older cave.

## What's proved

- **Grades.** A wheel's grade follows from its record. A fair grades it as the style that was promised, and the market as the style that pays best.
  - Two wheels with the same starter, care, air and spores get the same marks, whoever owned or tended them.
  - A night writes the same records whoever owns the wheels, and no past day is ever rewritten.
  - The record gets just the care that was given, with the tender's name if a tender gave it.
- **Mold.** A rind has no mold but its starter and those whose arrival is in its record. No command and no night can save mold without a source:
  - Each arrival in a new day's record comes from the wheel's own board, a wheel next to it or the brush of that day's washer, which had at least that much.
  - A wash leaves only what was on the washer's brush, and a brush gains only what's on the rind that it washes.
  - A board gains only what's on the rind that lay on it overnight. Only the damp corners' boards begin with mold.
- **Your own wheels.** Another member can move your wheel by accepting your offer, or do a chore that today's terms allow and take the fee. Nothing else that they type changes your purse, your brush, or your wheel, its promise or its board. A night moves no wheel to another shelf, and no wheel in the cave changes hands.
- **Tenders.** A wheel's terms are just those that its owner last set. While it's in the cave, they end only by a release or at the dawn after their last day. A wheel's first chore of the day by a tender moves exactly the fee from owner to tender. No other chore moves any coins, even if the terms or the tender change that day.
- **Commands.** Apart from the limit on how fast you may offer or entrust, and the checks in the next section, a command is refused exactly when the rules in src/command_rules.stet say so. For example, promising a wheel stops only a sale or a second promise. A command that isn't refused acts on the wheel, shelf, style, day or offer that it names, and leaves every other promise, board and wheel's place as it was. Only a wash or a rinse changes a brush, and no command ends an offer unless it declines or replaces it, or takes one of its wheels from its shelf.
- **Verdicts in your news.** No command removes or changes a verdict's notice. When a notice arrives, it can push out a verdict only if it's another verdict of yours.
- **Shelves.** Each wheel in the cave has one shelf, and no shelf holds two. Its owner can move it to any free shelf, and that moves no other wheel.
- **Swaps.** No other member can offer your wheel, and a swap happens exactly when the owner of the wheel that's asked for accepts an open offer. The two wheels trade the shelves that the offer named, and keep their owners. No other wheel moves, and the offer can't be used again.
- **Offers.** A wheel has at most one offer out, and an open offer has the shelves that its two wheels are on now. When you move a wheel, its offer stays open to the same wheel, offers for it lapse, and no other appears. An offer's number never comes to stand for other wheels or shelves.
- **The judges' periods.** Each period under "What shaped it" is true of the record:
  - If they say that a wheel sat on a shelf, sagged, cracked or was past its peak, that's so on every day of the period.
  - A mold's spread gives its true cover at the start and the end of the period.
  - Washing or sampling is dated from the first time to the last, and counted rightly. A wash on the day of a sale isn't counted.
  - A source that they name brought that mold on the period's first and last days, and the rind had some from the first day on.
  - The points for sags, named or only counted, add up to the mark for shape.
- **Fairs and prices.** You can promise a wheel to just those fairs that are at least three days off, and at which it will be at most 60 days old. The other entries don't affect its grade. The formulas for a prize and a market price are those in NOTES.md, and other things being equal, a higher score never earns a smaller prize. That the wheel reaches its fair, and that you're paid the right sum, is checked as the server runs but isn't proved.
- A wheel that hasn't spent a night in the cave scores nothing, and along each row the bare air gets damper, and no colder, toward the back.

The proofs begin once a line has been read as a command from a member, and end before an answer is put into words. They say nothing of code that crashes partway, and they assume that the storage library works. They limit where mold can come from and what the judges can say. But they would also hold if no mold spread, no notice was sent and the judges spoke only of sags.

Who can make or end an offer is proved only for members' commands. It's only tested that a night makes no offer, and ends none unless one of its wheels leaves the cave.

## What's checked as it runs

Every change is checked before it's saved, by the rules in src/state.stet. Those on grades, past days, owners and mold are also proved, as above. The others aren't, and refuse a change if:
- a wheel would leave its shelf without a verdict, or be judged twice, or a verdict would be forgotten while the archive has room;
- a record would fall behind the calendar or run ahead of it;
- a promise would end anywhere but at that fair, as that style, or still be open once its fair has come or its wheel has gone;
- a verdict's coins, or its best in show, aren't what the scores earn;
- a purse would change by anything but its owner's verdicts, milk, rent and tenders' fees.

That no real command or night is refused by these is only tested. A night that was refused would be logged and tried again, and the day wouldn't end meanwhile.

## What's only tested

- That a line is read as the right command, and acts as the member who signed in.
- That a command's reply says what it did, that a sample is held against the right style, and that a member's wheels are counted rightly for the limit on shelves.
- That `look`, `status`, the diary, the dawn reminder and the notices tell of terms and tenders as they should, and that terms end when a night sends their wheel out.
- That `offers`, `status` and a refused `accept` or `decline` list just a member's open offers, with the right numbers and shelves, and that a move gives its offer's new number, sends no notice and doesn't count as an offer.
- That `look` and `diary` say that a record is gone for just the wheels that the cave has forgotten.
- That a night sends a wheel to market only once it's 60 days old.
- That the judges' report puts each period into true words and dates, gives the count and cost of the other sags, mentions cracks if there were any, and picks the right sources for each mold.
- The climate, that molds do spread and how they grow, the marks and the ribbons.
- That each recipe in `styles`, followed by its words in a new cave with no other neighbors, scores at least 75 from every shelf that it allows.
- That no reply depends on a password's hash, and that no password is logged or sent back. The compiler also lets only the sign-in code ask for a hash.
- That `news` has a member's latest 20 verdicts and 20 other notices, in order, and that each notice has the right kind, even one from an older cave.
- Signing in, the limits on joins, offers and entrusting, and players who act at once.
- That a try counts toward those limits unless it's answered `No:`, whatever the disk does.
- That a confirmed change survives a crash or a power loss. A swap, a move with its offer, a sale, a chore with its fee, and a night with its rent, fair and prize each go through a simulated failure at every step of their saves.
