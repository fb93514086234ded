# Notes

## Rules that must always hold
1. My cheese's grade follows from its recorded conditions and care. Whose it is makes no difference, and the same care with the same spores earns the same grade, whoever gave it.
2. Mold reaches my wheel only from a real source: its own starter culture, a neighbor's rind, the board under it, or a brush that picked it up.
3. Nobody moves or sells my wheel but me, and it's swapped only on terms that I agreed to.
4. Every wheel in the cave is on exactly one shelf, and no shelf holds two.
5. What the judges say about my wheel really happened, on the days that they name, and the points that they give for sags add up to my mark for shape.
6. A wheel that I promised is judged at that fair, as that style, and I'm paid for a wheel only once.
7. Whatever the server has confirmed is still there after a crash, and a saved cave opens with the same grades and diaries.
8. Nothing that another member does can push a verdict out of my `news`.
9. Nobody else handles my wheel except by the chores, and on the days, that I allowed, and its record truly says who did each one. A fee only moves coins from me to my tender, at the rate that I set, for a chore really done, and at most once a day for a wheel.
10. A move shifts only the wheel that I name.
11. A wheel has at most one offer out, and `offers` and `status` always show where both of its wheels are now.
12. While boards and brushes are as they are in a new cave, a wheel that I make and turn as `styles` says, with no other neighbors, scores at least 75 from every shelf that its recipe allows.
13. A try that's answered `No:` changes nothing, and uses up none of my limit on offers or joins.

## Other rules

### Members
- A name is 2 to 16 letters, and case is ignored in everything but passwords. A password is one word in UTF-8, of at least 8 characters and at most 233 bytes, and not a very common one. It can't be changed or recovered.
- Before sign-in, a wrong password, five silent minutes or any line but `join` or `login` closes the connection. A line over 256 bytes always does.
- The cave has room for 10,000 members. One address may join 100 times at once and then 30 times an hour. A member may `swap` or `entrust` 20 times at once and then 6 times a minute, and a spent limit is refused before any other fault in the command. A move doesn't count. A try holds its place in a limit until it's answered, and keeps it after `Trouble:`.
- A member starts with 100 coins. Milk costs 10, and each wheel's shelf costs 1 a night. A member may keep four wheels, and may go into debt, but while in debt can make a wheel only if they have none.
- A member keeps their latest 20 verdict notices (from a fair, or the sale at 60 days), and their latest 20 other notices besides. `news` shows them in one list, in the order they were sent.

### Wheels
- Days pass whenever the server runs, for absent players too. However long it's stopped, only one night passes.
- Anyone may look at any wheel, shelf or diary. Only its owner may sample, promise or entrust a wheel, or scrub the board under it.
- A wheel can be turned once and washed once a day, whoever does it, and both take effect overnight. Only the shelf that it spends the night on counts.
- A soft wheel sags from its fourth night without a turn, and a young one cracks in air under 80% humidity. Neither heals.
- Each day of sampling makes one bore. The first two are free, and each later one costs 3 points. A bore or a crack helps blue to grow.
- In a recipe, the middle of the cave is bays 4 to 8, and the back is bays 9 to 12, corners included.
- Air carries mold and moisture to the four shelves beside a wheel. It carries most mold toward the back.
- Mold on a board fades, except in the damp corners (A11, A12, F11 and F12), whose boards begin with wild grey. Each member has their own brush, which keeps its mold until it's rinsed.

### Offers and tenders
- A wheel's new offer replaces its last, and an offer lapses with no notice. One that goes with a moved wheel takes the next number, and its old number stays dead even if the wheel comes back. A refused `accept` or `decline` lists what `offers` would, so a member who tries to accept their own offer sees it listed.
- A wheel has one tender, who isn't asked first, and who may tend any number of wheels.
  - `entrust` is refused for the wheel, then the name, then the day, then the fee. A tender who may only turn a wheel is told so when they try to wash it, even if it's been washed that day.
  - Terms that aren't released or replaced end at the dawn after their last day, or when the wheel leaves the cave. Notices go only to a tender who's given terms or replaced by someone else, and to the other party of a release.
  - After a tender's first chore of the day on a wheel, later ones earn nothing, even under new terms or for a new tender, and even if the first one's fee was 0.
  - `look` at a wheel or its shelf ends with its terms, and `status` ends with those that concern the member, by wheel number. `status` and the dawn reminder tell both tender and owner when a turn is due. The diary names the tender, and whose brush left mold, even after the terms end.

### Fairs, the market and the judges
- There's a fair at dawn on every seventh day, and entries close three days before. A wheel may be at most 60 days old at its fair. A promise can't be changed, and stops only a sale.
- A score of 90 wins gold, 75 silver and 50 bronze. A ribbon pays 1.5 times the market price, or double for the featured style, and a coin for each day's notice. The top ribbon is best in show, for 30 more, and every wheel in a tie gets that in full. Without a ribbon, a wheel earns nothing.
- The market pays a style's value times the score. A wheel can be sold after one night, and is sold for its owner after 60.
- The judges trace each mold that covers at least 1.2% of a finished wheel, and count each member's brush as a separate source. A mold shows when it covers at least 5%.
  - Its first source is the one that brought most of it, from the last morning that the rind had none until it showed. A starter that lasted needs none.
  - Its second, even for a starter, is the one that brought most from the last morning on which it stopped showing, if the rind has had some ever since, until it showed again. There's none if nothing brought any. It may be the first source again, or the wheel's own board.
  - If the mold didn't go on to show, they count to the end. A source is dated from the first to the last of those days on which it brought some. A tie goes to the one that's first in those days of the diary, with any mold.
- The judges name only a wheel's four longest stays, sags and spells of cracking. If there were other sags, the report ends with their count and cost. They don't count a wash on the day of a sale.
