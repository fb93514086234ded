# The Shared Cheese Cave

A game for several players, who age cheeses in one cellar of 72 shelves. It's cool and drafty by the door, and damp in the back corners. Every wheel moistens the air beside it, and sheds its molds onto its neighbors and its board, so a cheese comes out of where it sat and who sat next to it. Two of the seven styles can't be made without another wheel's mold. Promise a wheel to a fair, and the judges will tell you how it tastes and which days made it so.

## Running it

    stet build
    tmp/main --listen 127.0.0.1:7000 --data data --day 1m

`--day` is how long a day in the cave lasts. A cheese takes 14 to 38 days, so `20s` suits one sitting and `6h` a slow game among friends. The cave is saved in the `--data` folder. Connections aren't encrypted, passwords included, so keep the server on a network that you trust, or behind a tunnel.

## Playing

Connect with a line-by-line client, such as `nc 127.0.0.1 7000`, and type:

    join ann curds-and-whey
    styles
    make white c6
    promise 1 bloomy 14
    turn 1
    map

That presses wheel #1 with a white starter on shelf C6, and promises it as a bloomy cheese to the fair on day 14. (In an older cave, use the number that `make` gives you, and a day from `fairs`.) Turn it every third day, and `look 1` to see what it's catching. Next time, come in with `login ann curds-and-whey`. `help` lists the rest, such as `wash`, `sample`, `move`, `swap` and `sell`.

Here's part of the report on a wheel that had a blue neighbor:

    #1 scored 91 as bloomy: gold and best in show at the Blossom Fair, for 134 coins.
    Marks: 91 (rind -6, moisture -3).
    What shaped it:
      Days 1-13: on C6, in the middle of the cave, it dried 8.2% and ripened 92%.
      Days 1-11: stray blue came through the air from #5 on B6.
      Days 4-8: the white bloom spread from 20% to 83% of the rind.

A reply ends with an empty line, and a refusal begins with `No:`. A line that begins with `*` is news, such as a dawn or an offer, and comes between replies.

## What's proved

- **Shelves.** Each wheel in the cave has one shelf, and no shelf holds two. Its owner can move it to any free shelf, and that moves no other wheel.
- **Swaps.** A swap happens exactly when one wheel's owner accepts an open offer, which only the other's owner can have made. The two wheels trade the shelves that the offer named, and keep their owners. No other wheel moves, and the offer can't be used again.
- **Mold.** A rind has no mold but its starter and those whose arrival is in its record. The spores worked out for a night come from the wheel's own board or a wheel next to it, which has that mold. A board or a brush gains mold only from the rind that it touches, and a brush leaves only what it carried. That each night and each wash pass these rules the right wheels, boards and brush, and record the answer, is only tested.
- **Fairs.** A promise is valid exactly when it names a fair that's at least three days off and within the wheel's lifetime. A fair's verdict grades the wheel as the promised style, whatever the other entries scored. Other things being equal, a higher score never earns a smaller prize.
- A wheel that hasn't spent a night in the cave scores nothing, and along each row the bare air gets damper, and no colder, toward the back.

## What's checked or tested

Every change is checked before it's saved, and is refused if a wheel would leave its shelf without a verdict, a past day in its record would change, it would be judged twice, its grade isn't the one that its record gives, or its promise would end anywhere but at that fair, as that style.

The rest is only tested:
- **That the owner makes no difference to a grade.** The grading code is given only the record, which names no owner. Generated games are also replayed with the players changed around, and must give the same verdicts.
- That each command acts as the member who signed in, and touches nothing of anyone else's.
- That the judges' periods are true of the record, and that each style's recipe works.
- The climate, the growth of molds, the marks and the money.
- Signing in, news, players who act at once, and that a confirmed change survives a crash or a power loss.
