# The Shared Cheese Cave

This is a game for a group of friends, who age cheeses in one cellar of 72 shelves. It runs as a server, and each player connects to it and types commands. The aim is to make fine cheeses, and to earn coins for them at the market and at the weekly fairs.

A cheese comes out of where it sat and who sat next to it. The cave is cool and drafty by the door, and damp in the back corners. Every wheel moistens the air beside it, and sheds its molds onto its neighbors and its board. Two of the seven styles can't be made without another wheel's mold. When a wheel is finished, the judges tell you how it tastes and which days made it so.

## Running it

Build the server with the Stet toolchain, and start it:

    stet build
    tmp/main --listen 127.0.0.1:7000 --data data --day 1m

The cave is saved in the `--data` folder, and `--day` is how long a day in it lasts. A cheese takes 14 to 38 days, so `20s` suits one sitting and `6h` suits a slow game among friends. Dawn comes at each multiple of `--day` on the UTC clock, so the first day after a start may be short.

Players connect with a line-by-line client, such as `nc 127.0.0.1 7000`.

To check a change to the code, run `stet prove --thorough` and then `stet test --thorough --scripts`. SPEC.md is the brief, and NOTES.md has the rules that this page leaves out.

## A first cheese

This game takes 13 minutes, and needs a new cave. After `stet build`, start one as the next minute begins, so that day 1 lasts a whole minute:

    sleep $((60 - $(date +%s) % 60))
    tmp/main --listen 127.0.0.1:7000 --data "$(mktemp -d)" --day 1m

Once it says that it's listening, run `nc 127.0.0.1 7000` in another terminal. Type each line that's marked with `>`, without the mark. These four have to be in before the first dawn:

    You are at the door of the Shared Cheese Cave.
    Say `join NAME PASSWORD` to become a member, or `login NAME PASSWORD`.

    > join ann curds-and-whey
    Welcome, ann. Say `help` for the commands, and `news` for what you've missed.
    Day 1. You have 100 coins. Your brush: clean.
    You have no wheels. Read `styles`, or try `make white c6`.

    > make white c6
    You press wheel #1 and set it on C6. The milk cost 10 coins.

    > make blue b6
    You press wheel #2 and set it on B6. The milk cost 10 coins.

    > promise 1 bloomy 14
    #1 is promised as bloomy to the Blossom Fair on day 14. It will be collected that morning.

You now have a white wheel that's bound for a fair, with a blue one beside it. Wait for the reminder, and turn them both that day:

    * Day 2 dawns.
    * Day 3 dawns.
    * Day 4 dawns. Time to turn #1 and #2.
    > turn 1
    You turn #1 onto its other face.

    > turn 2
    You turn #2 onto its other face.

Do the same on days 7, 10 and 13. The next dawn brings the verdict, and the judges' report shows what the blue neighbor cost you:

    * Day 14 dawns.
    * #1 scored 91 as bloomy: gold and best in show at the Blossom Fair, for 134 coins. See `look 1`.
    > look 1
    #1 scored 91 as bloomy: gold and best in show at the Blossom Fair, for 134 coins.
    Made by ann on day 1, and aged 13 days. A fine example.
    The wheel is evenly shaped. It wears white bloom (89%) and blue mold (7%).
    The paste is soft and spoonable. It tastes of sweet butter, field mushrooms and a peppery prickle.
    As bloomy, it's 92% ripe, and its moisture is 51% (ideally 49%).
    Marks: 91 (rind -6, moisture -3).
    What shaped it:
      Days 1-13: on C6, in the middle of the cave, it dried 8.2% and ripened 92%.
      Days 1-11: stray blue came through the air from #2 on B6.
      Days 4-8: the white bloom spread from 20% to 83% of the rind.
      Days 9-13: the blue mold spread from 2% to 7% of the rind.

## Playing on

Next time, come in with `login ann curds-and-whey`. `styles` gives a recipe for each cheese, `map` shows who is where, and `help` lists the other commands, such as `wash`, `sample`, `move` and `sell`. The recipes are for a new cave, so if an earlier wheel left mold on your wheel's board, clean it with `scrub`. A report names at most two sources for each mold, and `diary 1` has the rest.

A reply ends with an empty line. One that begins with `No:` is a refusal, and nothing has changed. One that begins with `Trouble:` means that the change may or may not have been saved. A line that begins with `*` is news, such as a dawn or an offer, and comes between replies.

### Swapping shelves

`swap 2 1` offers to trade your #2's shelf for that of another member's #1. Nothing moves until they `accept` it, and either of you may `decline`. If you move your wheel while you wait, the offer goes with it:

    move 2 e5
    You carry #2 to E5.
    Your offer to ann goes with it, as offer 2.

A move sends no notice, so the offer gets a new number and the old one stops working. That way, ann can't accept the shelf that she read about and be given another. `offers` and `status` show you both the new number and shelf. If either of you tries the old number, the refusal lists your offers that are still open.

Offers that others made for the wheel that you move lapse. So does any offer when either of its wheels is swapped or leaves the cave.

### Going away

    entrust 1 bo 13 2

That makes bo the tender of your #1, at once and through day 13, for 2 coins a day. He may `turn` it, and if you end the line with `wash`, he may also `wash` it, with his own brush and whatever mold is on it. The last day can be from today to 60 days ahead, and the fee from 0 to 10 coins.

You pay at his first chore of the day on that wheel, even if that puts you in debt, and a day with no chore costs nothing. The diary shows what he did, and `look` and `status` show the terms. The wheel is still yours to handle, and so are its rent and its prize. Entrust it again to change the terms or the tender, or either of you can end them with `release 1`.

## Limits

Connections aren't encrypted, passwords included, so keep the server on a network that you trust, or behind a tunnel.

Anyone who can reach the server may join, and nothing ties an account to a person, so the cave is for a group whose members trust each other. One person with 18 accounts could take every shelf. And since a tender's fee is paid even by a member in debt, a spare account could pay its maker without end.

There are four other limits:
- Only 5,000 finished wheels are kept. Beyond that, the one with the lowest number is forgotten. `look` and `diary` then say that its record is gone, though its verdict may still be in your `news`.
- Someone who shares your address, as behind a tunnel, can hold off your sign-in with wrong passwords.
- A line left half sent for five minutes closes even a member's connection.
- After a crash, a save that's been cut short, as by a bad copy, may open as an older cave.

## What's proved

The compiler proves these rules. The paragraph below them says where the proofs stop.

- **Grades.** A wheel's grade follows from its record, whoever owned or tended it. The record gets just the care that was given, and no past day is rewritten.
- **Mold.** A rind has no mold but its starter and what arrived from its board, a neighbor or a washer's brush that really had it. A board or a brush gains mold only from a rind that it touched.
- **Shelves.** Each wheel in the cave has one shelf, and no shelf holds two.
- **Swaps.** Only a wheel's owner can offer it, and a swap happens just when the other owner accepts. The wheels trade the shelves that the offer named, and an offer's number never comes to stand for other terms.
- **Your wheels.** Another member's command can change your wheel or your purse only by accepting your offer, or by a chore that you allowed. No command of theirs removes a verdict from your news.
- **Fees.** A tender's first chore of the day on a wheel moves exactly the fee from owner to tender, and no other chore moves any coins.
- **Commands.** The rules in src/command_rules.stet say exactly when a command is refused, apart from the limit on offers and the checks in the next section. They also say what it does to shelves, offers, records, brushes, promises and terms.
- **The judges.** Each period that they name is true of the wheel's record, and the points for its sags add up to its mark for shape.
- **Fairs and prices.** A fair grades a wheel as the style that was promised, and the market as the style that pays best. The formulas for a prize and a price are those in NOTES.md.

The proofs begin once a line has been read as a member's command, and end before an answer is put into words. They say nothing of code that crashes partway, and they assume that the storage library works. They limit where mold can come from and what the judges can say, but they would also hold if no mold spread, no notice was sent and the judges spoke only of sags.

## What's checked as it runs

These aren't proved, but the server refuses to save a change that breaks one. The checks are in src/audit.stet.

- A wheel leaves the cave only with a verdict, and is judged once. The verdict is kept while the archive has room.
- A record keeps up with the calendar.
- A promised wheel is judged at its fair, as its style.
- A verdict awards what the scores earn, and a purse changes only by verdicts, milk, rent and fees.

It's only tested that no real command or night is refused by these. A night that was refused would be logged and tried again, and the day wouldn't end meanwhile.

## What's only tested

- **Replies.** A line is read as the right command, from the member who signed in. Replies, notices and the judges' reports put what happened into true words, and a report picks the right sources for each mold.
- **The cheese.** The climate, the spread and growth of molds, the marks and the ribbons work as intended. In a new cave, each recipe scores at least 75 from every shelf that it allows.
- **Nights.** A night sends a wheel to market only at 60 days old. It makes no offer, and ends only those whose wheel leaves the cave.
- **Accounts and limits.** Signing in works, and no password is logged or sent back. A member's wheels are counted rightly for the limit on shelves, and the limits on joins, offers and news hold.
- **Races and crashes.** The rules hold when players act at once, and a confirmed change survives a crash or a power loss.
