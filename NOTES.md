# Notes

## Rules that must always hold
1. My cheese's grade follows from its recorded conditions and care. Whose it is makes no difference, and the same care with the same spores earns the same grade, whoever gave it.
2. Mold reaches my wheel only from a real source: its own starter culture, a neighbor's rind, the board under it, or a brush that picked it up.
3. Nobody moves or sells my wheel but me, and it's swapped only on terms that I agreed to. Nobody else handles it except by the chores, and on the days, that I allowed, and its record truly says who did each one.
4. Every wheel in the cave is on exactly one shelf, and no shelf holds two.
5. What the judges say about my wheel really happened, on the days that they name, and the points that they give for sags add up to my mark for shape.
6. A wheel that I promised is judged at that fair, as that style, and I'm paid for a wheel only once.
7. Whatever the server has confirmed is still there after a crash, and a saved cave opens with its grades and diaries unchanged.
8. Nothing that another member does can push a verdict out of my `news`.
9. A fee only moves coins from owner to tender, at the rate that I set, for a chore really done, and at most once a day for a wheel.
10. A move shifts only the wheel that I name, and a wheel has at most one offer out.
11. `offers` and `status` always show where both wheels of an offer are now.
12. A wheel that I make and turn as `styles` says, with no other neighbors, scores at least 75 from every shelf that its recipe allows, so long as the boards and brushes are as they are in a new cave.
13. A try that's answered `No:` changes nothing, and uses up none of my limit on offers or joins.

## Other rules
- Anyone may join, with no invitation, and nothing ties an account to a person. The cave is for a group whose members trust each other.
- A name is 2 to 16 letters, and case is ignored in everything but passwords. A password is one word in UTF-8, of at least 8 characters and at most 233 bytes, and not a very common one. It can't be changed or recovered.
- Before sign-in, a wrong password, five silent minutes or any line but `join` or `login` closes the connection. A line over 256 bytes always does.
- Days pass whenever the server runs, for absent players too. However long it's stopped, only one night passes.
- Dawn comes at each multiple of `--day` on the UTC clock, so the first day after a start may be short.
- A member starts with 100 coins. Milk costs 10, and each wheel's shelf costs 1 a night. A member may keep four wheels, and may go into debt, but while in debt can make a wheel only if they have none.
- Anyone may look at any wheel, shelf or diary. Only its owner may sample, move, promise, entrust or sell a wheel, or scrub the board under it. Only its owner or its tender may turn or wash it.
- A wheel can be turned once and washed once a day, whoever does it, and both take effect overnight. Only the shelf that it spends the night on counts.
- A soft wheel sags from its fourth night without a turn, and a young one cracks in air under 80% humidity. Neither heals.
- Each day of sampling makes one bore. The first two are free, and each later one costs 3 points. A bore or a crack helps blue to grow.
- In a recipe, the middle of the cave is bays 4 to 8, and the back is bays 9 to 12, corners included.
- Air carries mold and moisture to the four shelves beside a wheel. It carries most mold toward the back.
- Mold on a board fades, except in the damp corners (A11, A12, F11 and F12), whose boards begin with wild grey. Each member has their own brush, which keeps its mold until it's rinsed.
- A swap trades shelves, and not owners.
- A wheel's new offer replaces its last. Either side may decline an offer. It lapses, with no notice, if the wheel that it asks for is moved, or if either wheel is swapped or leaves the cave. Promised wheels can be moved and swapped.
- When a wheel is moved, its own offer goes with it, and takes the next number as a new offer would. An earlier number can't be accepted or declined, even if the wheel comes back. A move sends no notice, and doesn't count toward the limit on offers.
- An `accept` or `decline` that's told "no such offer is open to you" goes on to list what `offers` would, if the member has any. So a member who tries to accept their own offer sees it listed.
- A wheel has one tender, who isn't asked first, and new terms replace the old. A member may tend any number of wheels. The owner keeps every right to the wheel, its rent and its prize.
- `entrust` is refused for the wheel, then the name, then the day, then the fee. As with `swap`, a spent limit on offers comes before them all.
- Terms end, with no notice, at the dawn after their last day or when the wheel leaves the cave. They outlast moves, swaps and promises.
- A tender gets the terms as a notice. The other party of a release is told of it, and so is a tender who's replaced by someone else. Chores send no notice.
- The day's first chore on a wheel by anyone but its owner earns the fee at once, even if that puts the owner in debt. Later ones that day earn nothing, even under new terms or for a new tender, and even if the first one's fee was 0.
- A tender who may only turn a wheel is told so when they try to wash it, even if it's been washed that day.
- The diary names the tender who did a chore, and whose brush left mold, even after the terms end. The judges count each member's brush as a separate source.
- `look` at a wheel or its shelf ends with its terms. `status` ends with those that concern the member, by wheel number, and tells a tender when a turn is due. So does the dawn reminder, which still goes to the owner too.
- There's a fair at dawn on every seventh day, and entries close three days before. A promise can't be changed, and the wheel can't be sold meanwhile.
- A score of 90 wins gold, 75 silver and 50 bronze. A ribbon pays 1.5 times the market price, or double for the featured style, and a coin for each day's notice. The top ribbon is best in show, for 30 more, and every wheel in a tie gets that in full. Without a ribbon, a wheel earns nothing.
- The judges trace each mold that covers at least 1.2% of a finished wheel. A mold shows when it covers at least 5%.
  - Its first source is the one that brought most of it, from the last morning that the rind had none until it showed. A starter that lasted needs none.
  - Its second, even for a starter, is the one that brought most from the last morning on which it stopped showing, if the rind has had some ever since, until it showed again. There's none if nothing brought any. It may be the first source again, or the wheel's own board.
  - If the mold didn't go on to show, they count to the end. A source is dated from the first to the last of those days on which it brought some. A tie goes to the one that's first in those days of the diary, with any mold.
- The judges name only a wheel's four longest stays, sags and spells of cracking. If there were other sags, the report ends with their count and cost.
- The market pays a style's value times the score, for whichever style pays best. A wheel can be sold after one night, and is sold for its owner after 60.
- A member keeps their latest 20 verdict notices (from a fair, or the sale at 60 days), and their latest 20 other notices besides. `news` shows them in one list, in the order they were sent.
- When the archive is full, the finished wheel with the lowest number is forgotten, whenever it finished. Only `look` and `diary` say that its record is gone. Other commands answer as for a number that no wheel ever had.
- The cave has room for 10,000 members, and keeps 5,000 finished wheels. One address may join 100 times at once and then 30 times an hour, and a member may make 20 offers at once and then 6 a minute. Entrusting counts as an offer. A try holds a place in its limit until it's answered. It gives that back if the answer is `No:`, even for a failing disk, and keeps it after `Trouble:`, since it may have been saved.
