# Reviews

## 2027-01-07, at a946a8c (shifts)
**No bug found.**

### What was tried
All of it went through the built server, on Postgres.
- **A shift's body:** signed zeros, exponents, too many places, huge numbers, nulls, repeated and misspelled fields, and odd entries in `except`.
- **Callers and repeats:** no token, a wrong one and the wrong role. One key sent eight times at once, with another body, from another account, and after its copy was deleted.
- **Races:** 192 shifts, 64 at a time, added up exactly. Of a shift and a release, just one succeeded, in each of 150 tries. Shifts also raced copies.
- **A crash:** a shift of 9,999 positions that was killed partway moved none. Two retries under its key then moved each once.
- **Size:** that shift took under a second on a new database, among 300 other cells, and with 30 routines sharing every position. A copy of it took two or three.
- **The rest:** links after shifts, both ways. Odd and very long names, paging, the longest pause, and plain SQL against five of the database's rules.

An upgrade from an older build wasn't tried.

### For the owner to decide
These aren't bugs, but each could hurt a user. The worst is first.
1. **Should a shift say which other routines it moves?** Cell B's routine uses its confirmed home position 5, at (0, 0, 500), and a copy into B reuses that. Shifting the copy by (15, 0, 0) answers `[5,1]`, and moves the older routine's home too, but not its other positions. Shifting the older routine by the same offset then puts home at (30, 0, 500), so a fixture's offset has been added twice. Neither reply says that a position is shared. It does have to be confirmed again before either routine is released.
2. **Should a link outlast a shift of its target?** A's position 1, at (100, 0, 0), is linked to B's 1. That copy is deleted, and another routine in B uses the slot, is shifted by (800, 0, 0), and has it confirmed. A new copy from A then goes to (900, 0, 0). Its preview has nothing in `needs_teaching`, and it can be released at once. The only sign is `"reused_by": "link"`. The ticket on links asks for this after teaching, but a shift does it to many positions at a time.
3. **Should a shift end the links from its positions?** It does, as the open question in NOTES.md says. So once a source is shifted by 1 mm, the next copy passes over the position that was already taught in the target, and takes a new slot to be taught again. A preview lists the old one in `namesakes`.
4. **Is ハント゛, with the separate full-width mark U+309B, the same name as ﾊﾝﾄﾞ?** Converting ﾊﾝﾄﾞ to full width a character at a time gives that. Here they differ, so a copy of the output ハント゛閉 adds a second output beside the target's ﾊﾝﾄﾞ閉. The new one waits, so the copy isn't released unseen. ― (U+2015) and — (U+2014) also differ, though they're another Shift_JIS character that computers convert in two ways.
5. **May a very large copy fail while its source is being taught?** With one of the source's positions taught every two seconds, a copy of 9,999 positions got 503 after about 20 s, three times out of three. It saved nothing. Teaching in an unrelated cell, ten times a second, only slowed such a copy, to as much as 10 s.

Earlier tickets settled three other gaps, and each behaves as NOTES.md says: 弁① is 弁1, a position is confirmed for all tools, and a waiting signal that's freed and defined by hand doesn't wait.
