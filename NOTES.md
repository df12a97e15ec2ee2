# Notes

## Open questions about the spec
None.

## Rules that must always hold
1. A copy never overwrites an occupied slot, or changes a routine that's already in the cell.
2. A copy is made whole or not at all. If there are too few free slots, nothing changes.
3. A copied routine does what the original does: the same steps in the same order, each with a slot that matches, or for a position, the one that it's linked to or that the programmer chose. Two of its positions that don't match each other never share a slot.
4. A copy reuses what the cell already has, except for a position that's to be kept separate, or was. A signal is matched by its name and direction, never by its number, and a copy never guesses between two.
5. Only a programmer's choice lets another copy into a position that was kept separate.
6. A link never outlasts the freeing of either slot, or the teaching or shifting of its source. One that a choice set never outlasts the copy that last chose it.
7. A preview changes nothing, and a copy made straight after it does just what it showed.
8. No released routine uses a waiting slot. Every position waits, and so does each tool or signal that a copy adds, until that very slot is confirmed, even if other copies reuse it or that copy is deleted. A confirmation never travels with a copy, or outlasts a change to the pose or the freeing of its slot.
9. Only a supervisor confirms a slot or releases a routine.
10. A slot isn't freed while a routine uses it.
11. A shift moves all of its positions by exactly the offset, or moves none. It never moves one that's in `except` or that the routine doesn't use, and only moves another routine's if it's told to.

## Other rules that a user would notice
### Names
- Names are compared without regard to case, outer spaces or width, and shown as they were written. ゛ counts as ﾞ and ゜ as ﾟ, so ﾊﾝﾄﾞ, ハンド and ハント゛ are one name. − (U+2212), － and - are one character, and so are 〜 (U+301C), ～ and ~, and ‖ and ∥.
- These stay different: hiragana and katakana, the long vowel mark ー and a dash, ― and —, ¥ and `\`, and ‾ and ~. A space inside a name counts, and so does a variation selector.
- A circled or raised digit is the plain one, so 弁① is 弁1. But a character that stands for digits, such as ②, ½, ㋀ or ㎡, never joins a digit beside it. So 1②, ①2 and ①② are one name, 12 and ⑫ are another, and `1 2` is a third. A Roman numeral such as Ⅱ counts as letters.
- A new name can't have an invisible character, such as a zero-width space, except a variation selector after a character. A stored name that has one is still shown and copied, and only matches a name that has the same one.
- A cell's name is unique in the factory, a routine's in its cell, and a signal's among its cell's signals of that direction. Positions and tools may share a name. Stored names that have come to count as one all stay, and nothing new can take that name until the last has gone.

### Copies and links
- Any routine can be copied into another cell, released or not, and its copy starts unreleased. A slot that it reuses keeps its name, pose and confirmation.
- Two identical positions, or tools, in one routine both go to the target's match, unless a choice or a link says otherwise. If it has none, each takes a free slot.
- A copy links each of its positions to the slot that it got, whether new or reused, except that one that's kept separate just keeps any link that it had. A position has at most one link for each target cell, set by the latest copy that didn't follow it, and one that's replaced or ended never comes back. Links run one way, and never chain through a third cell.
- Only what rule 6 lists ends a link, so teaching or shifting its target doesn't, and nor does a refused request. A later `reuse` takes a link over, even for the same slot. A copy that only follows it doesn't, and keeps its steps when it ends.
- A slot that `separate` adds stays separate until it's freed, even if it's taught or its copy is deleted, but that doesn't travel with a copy. It can still be chosen, reached by that choice's link, listed in `namesakes`, and used by a routine that's written by hand.
- A preview ignores an `Idempotency-Key`, so it always shows the cells as they are now.
- A huge copy may get 503 while its source keeps changing, and then saves nothing.

### Teaching and releasing
- Recording a pose, by teaching or by a shift, ends the position's confirmation and the links from it, even if the pose is the same. It replaces whatever pose is there, even one that has changed since it was read, for every routine that uses the position. It's refused if one of those is released, so a shift that moves nothing succeeds even for a released routine.
- A tool or a signal that's defined by hand never waits, even where a waiting one was freed, though it can be confirmed. A position is confirmed for all tools, so a copy that brings a new tool leaves it confirmed.
- Withdrawing a routine that isn't released does nothing. Only the latest confirmation and release are kept.
- A routine's steps, a tool, a signal and a cell can't be edited, and a routine can't call another. To change a routine, delete it and add another. That leaves its slots defined, even those that its copy added.

### Refusals
- A copy gets 400 if its `reuse` or `separate` is null, or if they name one position twice, even in agreement. Its 409s come in this order: `same_cell`, `position_unused`, `slot_undefined`, `ambiguous_signal`, `positions_merged`, `too_few_slots`, `name_taken`.
- `ambiguous_signal` is about the routine's first signal that has two matches in the target, or that matches another that it uses, and has the numbers of all that share its name. `positions_merged` is about its first position that would share a slot with an earlier one that it doesn't match. Different copies may still put two such positions in one slot.
- A shift gets 400, before any 404, if its `except` or `move_shared` is null, or if `except` repeats a number or has one that no slot can have. Its 409s come in this order: `position_unused`, `out_of_range`, `released`, `position_shared`. The first is about the first such position in `except`, and the others about the first in order of use. The last two name the lowest id among the routines in the way.
- A release is refused first for being released, then for positions, and then for tools and signals.

### Accounts
- A token that's revoked or replaced is refused even for a request that's still arriving. Only a change that was already being saved may finish.
- Admins and account holders are trusted, and no account has a quota.

### Data from older builds
- A tool or a signal from before waits were kept never waits. A copy from before links were kept has none, and shows each slot that it reused as a `match`. A link from before choices were marked outlasts its copy, and a position that was kept separate then is an ordinary match.
