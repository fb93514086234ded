# Reviews

## 2027-01-08, at db6100b

**No bug was found in the program.**

### What was tried, on the built server
- Six random games of 360 days, for 3 to 16 members, each killed and restarted three times: about 100,000 commands and 780 reports. A separate model, written from NOTES.md and the code's formulas, agreed on what was refused, and on every purse, shelf, offer, score, prize, count of notices, total of sags and mold's source, ties included.
- 150 races of `move` against `accept`, and one tender doing a paid chore from eight connections at once.
- 25 kills or stops during 89,000 moves of a wheel with an offer out. The wheel and its offer always came back together, with every confirmed move.
- Huge and negative numbers, odd bytes and spaces, CRLF, the longest name and password, accented passwords, and a script piped in with no last newline.
- Five silent minutes, a client that never reads, 200,000 commands on one connection, a full archive, and restarts with other values of `--day`.
- A second server on one folder (it won't start), a folder replaced while in use (no more changes are confirmed), and saved files cut short or removed (see 3).

### For the owner to decide
Each of these was seen. None is counted as a bug, since NOTES.md gives the rule or it's the store's way of starting.

1. **Taking an offer back can fail with words that suggest it's gone.** Ann says `make white c6`. Cy says `make blue f5`, `swap 2 1`, `move 2 e5` and `decline 1`, and gets ``No: no such offer is open to you. See `offers`.`` The offer is still open as number 2, which the move's reply didn't tell him, and ann's `accept 2` swaps the wheels. Her `news` also still tells her to `accept 1`, which is refused. This is a cost of the open question in NOTES.md.
2. **The judges can leave out the source that first brought a mold.** Ann says `make plain c6`, and bo says `make blue c5`. The next day he says `move 2 a1` and `make blue b6`. When ann sells #1 at 15 days old, the report names only #3, though the diary has blue from #2 a day earlier. NOTES.md asks for the source that brought most, so this follows it. README.md said "what first brought it", which this review corrects.
3. **After a crash, a save that's been cut short opens as an older cave.** Ann joined, made a wheel and moved it 71 times. The server was killed, and `state.1` was cut to half of its records, as a bad copy might do. The server started, and logged only that it had removed 19 bytes of an incomplete line. Ann could no longer sign in. After a clean stop, the same cut is noticed and the server won't start.
4. **Other members can push a report out of the archive.** Ann's #1 was judged on day 14, while 71 others each made and sold a wheel a day. On day 82 her `news` still said ``See `look 1`.``, but `look 1` and `diary 1` got `No: there's no such wheel in the cave.` At the default pace, that's about 70 minutes later.

A member who owed 746 coins also paid a tender's fee. The owner has already decided that this stands.
