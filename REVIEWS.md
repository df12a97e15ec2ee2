# Reviews
The owner has since settled all of the questions below. NOTES.md has the rules as they are now.

## 2027-01-07, at a946a8c (shifts)
**No bug found.**

### What was tried
All of it went through the built server, on Postgres.
- **A shift's body:** signed zeros, exponents, too many places, huge numbers, nulls, repeated and misspelled fields, and odd entries in `except`.
- **Callers and repeats:** no token, a wrong one and the wrong role. One key sent eight times at once, with another body, from another account, and after its copy was deleted.
- **Races:** 192 shifts, 64 at a time, added up exactly. Of a shift and a release, just one succeeded, in each of 150 tries. Shifts also raced copies.
- **A crash:** a shift of 9,999 positions that was killed partway moved none. Two retries under its key then moved each once.
- **Size:** that shift took under a second on a new database, among 300 other cells, and with 30 routines sharing every position. A copy of it took two or three.
- **The rest:** links after shifts, both ways. Odd and very long names, paging, the longest pause, and plain SQL against five of the database's rules.

An upgrade from an older build wasn't tried.

### For the owner to decide
These aren't bugs, but each could hurt a user. The worst is first.
1. **Should a shift say which other routines it moves?** Cell B's routine uses its confirmed home position 5, at (0, 0, 500), and a copy into B reuses that. Shifting the copy by (15, 0, 0) answers `[5,1]`, and moves the older routine's home too, but not its other positions. Shifting the older routine by the same offset then puts home at (30, 0, 500), so a fixture's offset has been added twice. Neither reply says that a position is shared. It does have to be confirmed again before either routine is released.
2. **Should a link outlast a shift of its target?** A's position 1, at (100, 0, 0), is linked to B's 1. That copy is deleted, and another routine in B uses the slot, is shifted by (800, 0, 0), and has it confirmed. A new copy from A then goes to (900, 0, 0). Its preview has nothing in `needs_teaching`, and it can be released at once. The only sign is `"reused_by": "link"`. The ticket on links asks for this after teaching, but a shift does it to many positions at a time.
3. **Should a shift end the links from its positions?** It does, as the open question in NOTES.md says. So once a source is shifted by 1 mm, the next copy passes over the position that was already taught in the target, and takes a new slot to be taught again. A preview lists the old one in `namesakes`.
4. **Is ハント゛, with the separate full-width mark U+309B, the same name as ﾊﾝﾄﾞ?** Converting ﾊﾝﾄﾞ to full width a character at a time gives that. Here they differ, so a copy of the output ハント゛閉 adds a second output beside the target's ﾊﾝﾄﾞ閉. The new one waits, so the copy isn't released unseen. ― (U+2015) and — (U+2014) also differ, though they're another Shift_JIS character that computers convert in two ways.
5. **May a very large copy fail while its source is being taught?** With one of the source's positions taught every two seconds, a copy of 9,999 positions got 503 after about 20 s, three times out of three. It saved nothing. Teaching in an unrelated cell, ten times a second, only slowed such a copy, to as much as 10 s.

Earlier tickets settled three other gaps, and each behaves as NOTES.md says: 弁① is 弁1, a position is confirmed for all tools, and a waiting signal that's freed and defined by hand doesn't wait.

## 2027-01-07, at 31d7e1d (where the review above didn't look)
**No bug found.**

### What was tried
All of it went through the built server, on Postgres.
- **Upgrades** from five older builds (80bb3fa, c4880f0, 97614bd, 53d260c and 1aed2fb), with two new servers starting at once. Each database had a released copy and a copy of 9,999 positions, and twin or invisible names if that build took them. What was read before read the same afterward, and a key from before the upgrade got its first reply. The three builds from before waits then refused to start, as README.md says.
- **A failing database:** its connections were cut several times a second during 120 shifts and 40 copies, through two servers. With each 503 retried under its key, every one happened whole and just once. So did shifts whose client hung up.
- **A backup:** after a dump and a restore, a release, the links and the database's rule for releases still held, and teaching still ended a link.
- **A busy factory:** 32 callers copied, shifted, confirmed and released through two servers, in their own cells and then in one. None was refused, and the slowest took 4.5 s. Six copies of 9,999 positions at once all succeeded, the last after 12 s.
- **Size, on a database with a past:** beside a released routine of 9,999 positions and 500 small ones, and in 18 drawn sequences of requests with stale statistics. No request took over 2.5 s.
- **The rest:** odd paths, queries and ids, one list's `next` given to another, bodies in Shift_JIS or with a byte order mark, a cell with no slots, and the example in README.md.

### For the owner to decide
Each of these follows the rules as they're written, but could hurt a user. The worst is first, and the five questions above are still open.
1. **Should a circled digit run into the digit before it?** 弁① is 弁1, so シリンダ1② is also シリンダ12. A routine that sets A's output シリンダ1② was copied to B, whose output 12 is シリンダ12. The copy drives that output, nothing waits, and it was released at once. Unlike names that fail to match, this gives no warning.
2. **Should a mistaken choice outlast the copy that made it?** A's position 1 is 取る (x 100). B has the same at 1 and 廃棄 (x 900) at 2, both confirmed. A programmer copies with `"reuse": [{"from": 1, "to": 2}]` by mistake, deletes that copy, and copies again with no choices. The new copy still goes to 廃棄, past the exact match, has nothing in `needs_teaching`, and was released. Only `"reused_by": "link"` and the slot's name show it. No route lists links or removes one, so the programmer has to know to choose again.
3. **Should a position that's kept separate stay separate?** R is copied to an empty cell with `"separate": [7]`, and gets a new position 1. S, which also moves to 7, is then copied with no choices, and takes that 1 as a `match`. Teaching it for S, from x 100 to x 140, moves R's copy too. Once it was confirmed, both were released. Nothing in R's review says that the position is now shared.
4. **Should teaching say which pose it replaces?** One programmer reads a position at (100, 0, 0), another shifts it by (15, 0, 0), and the first then records (100, 0, 2). That gets 204, and the shift is lost for that one position, though not for the routine's others. No earlier pose is kept. It does have to be confirmed again.
5. **Are `¥` and `\` one character, and `‾` and `~`?** They're two more Shift_JIS codes that computers convert in two ways, like the dashes in the last review's question 4. The output `¥1` didn't match the target's `\1`, nor `A‾` its `A~`, so the copy would add both. They'd wait, so it isn't released unseen.
