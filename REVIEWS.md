# Reviews

## 2027-01-08, at db6100b

**No bug was found in the program.**

### What was tried, on the built server
- Six random games of 360 days, for 3 to 16 members, each killed and restarted three times: about 100,000 commands and 780 reports. A separate model, written from NOTES.md and the code's formulas, agreed on what was refused, and on every purse, shelf, offer, score, prize, count of notices, total of sags and mold's source, ties included.
- 150 races of `move` against `accept`, and one tender doing a paid chore from eight connections at once.
- 25 kills or stops during 89,000 moves of a wheel with an offer out. The wheel and its offer always came back together, with every confirmed move.
- Huge and negative numbers, odd bytes and spaces, CRLF, the longest name and password, accented passwords, and a script piped in with no last newline.
- Five silent minutes, a client that never reads, 200,000 commands on one connection, a full archive, and restarts with other values of `--day`.
- A second server on one folder (it won't start), a folder replaced while in use (no more changes are confirmed), and saved files cut short or removed (see 3).

### For the owner to decide
Each of these was seen. None is counted as a bug, since NOTES.md gives the rule or it's the store's way of starting.

1. **Taking an offer back can fail with words that suggest it's gone.** Ann says `make white c6`. Cy says `make blue f5`, `swap 2 1`, `move 2 e5` and `decline 1`, and gets ``No: no such offer is open to you. See `offers`.`` The offer is still open as number 2, which the move's reply didn't tell him, and ann's `accept 2` swaps the wheels. Her `news` also still tells her to `accept 1`, which is refused. This is a cost of the open question in NOTES.md.
2. **The judges can leave out the source that first brought a mold.** Ann says `make plain c6`, and bo says `make blue c5`. The next day he says `move 2 a1` and `make blue b6`. When ann sells #1 at 15 days old, the report names only #3, though the diary has blue from #2 a day earlier. NOTES.md asks for the source that brought most, so this follows it. README.md said "what first brought it", which this review corrects.
3. **After a crash, a save that's been cut short opens as an older cave.** Ann joined, made a wheel and moved it 71 times. The server was killed, and `state.1` was cut to half of its records, as a bad copy might do. The server started, and logged only that it had removed 19 bytes of an incomplete line. Ann could no longer sign in. After a clean stop, the same cut is noticed and the server won't start.
4. **Other members can push a report out of the archive.** Ann's #1 was judged on day 14, while 71 others each made and sold a wheel a day. On day 82 her `news` still said ``See `look 1`.``, but `look 1` and `diary 1` got `No: there's no such wheel in the cave.` At the default pace, that's about 70 minutes later.

A member who owed 746 coins also paid a tender's fee. The owner has already decided that this stands.

## 2027-01-08, a second review, at 09ac3a6

**One small bug was found.** It loses no data or coins.

### Bug: tries that are refused while the cave can't save use up the limits on offers and joins
**Input.** In a new cave with `--day 8760h`, ann and bo join. Ann says `make white c6`, and bo says `make blue f5`. Make the server's writes fail, with `prlimit --pid PID --fsize=1:`. Ann says `swap 1 2` twenty times, and each gets `No: the cave can't do that just now. Try again later.` Let it write again, with `prlimit --pid PID --fsize=unlimited:`. Within ten seconds of her first try, ann says `swap 1 2` once more.

**The right answer** is offer 1. NOTES.md says of these limits, "A try that's refused doesn't count." All twenty were refused: ann has no open offer, and bo has no news.

**The program said** `No: you've made a lot of offers. Wait a minute.`, for 8 more seconds, though her `turn 1` worked at once. `entrust 1 bo 5 1` does the same. So does joining: after ann's and bo's joins and 98 such refusals of `join cy curds-and-whey`, their address got `No: a lot of members have joined from your address. Wait a few minutes.` for 105 seconds, in a cave of two members.

### What else was tried, on the built server
- Caves played on three older builds (2b2f0f1, 352755f and 5f28f5a), killed or stopped, and then opened and played on this one. Grades, diaries, purses, boards, offers, terms and news were unchanged. Only the oldest build's reports differed, in the lines on molds, whose rules have changed since. The two older builds that can't read today's saves refuse to start, and the cave still opens afterward.
- 10,000 members (the next are refused), with 5,000 connected and every shelf taken, for 60 days of a second each. No reply that was timed took over 0.13 s, even while another member piped in 2,000 `standings`.
- 100 joins at once from one address, 20 under one name, and passwords with control characters, Unicode spaces, colons, or accents that change their length when normalized.
- Failing writes across several dawns. Nothing unsaved was announced, and the days and rent went on rightly afterward. A server paused for 24 days passed one night.
- A data folder reached through a link, one cave's folder inside another's, and 40 single flipped bits in a save (39 refused to start, and one opened with the same `status`).
- A command typed a letter at a time across dawns, and the server's greeting sent back to it.
- The stays, washes, samples, sags, cracks and sources in 202 reports, against their diaries, and 56 wheels made by the words of the recipes in `styles` (see 1).

### For the owner to decide
Each of these was seen. None is counted as a bug, since the recipes are only hints, and the others are the server library's way of holding off callers.

1. **Two recipes can mislead, since neither says where to start.** README.md lists "each style's recipe works" as tested, but the test uses one layout for each.
   - Harlequin says "Red, for 20 days, among white and grey neighbors. Wash it once, early." With `make red c6`, `make white c5`, `make grey c7`, `wash 1` and a turn every third day, it scores 22, which earns nothing at a fair. Three bays further back, it scores 82.
   - Alpine says "Once it's firm, move it into the draft." On C6, `sample` first calls a plain wheel firm at 35 days old, and one that's moved to C1 then scores 74. On C8 it isn't firm in time, and scores 50. Moved from C4 or C6 at 9 days old, it scores 97. The test does that on C4, when `sample` still says "soft and spoonable".
2. **Someone who shares a member's address can keep them from signing in.** That's everyone, behind a tunnel such as README.md suggests. While a client sent ten wrong passwords a second for ann, for five minutes, 62 of her 63 right ones got `No: your password can't be checked just now. Try again shortly.` She got in 27 seconds after it stopped. Bo could sign in, and so could ann from another address. NOTES.md doesn't give this limit.
3. **A half-sent line closes a signed-in member's connection.** Ann sent `make wh` with no newline, and within five and a half minutes got `* You were quiet for too long. Goodbye.` NOTES.md gives a limit on silence only before sign-in. It would take a client that sends each key as it's typed.
