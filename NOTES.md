# Notes

## Open questions about the spec
None.

## Rules that must always hold
1. A copy never overwrites an occupied slot, or changes a routine that's already in the cell.
2. A copy is made whole or not at all. If there are too few free slots, nothing changes.
3. A copied routine does what the original does: the same steps in the same order, each with a slot that means the same thing. That's one that matches, or for a position, the one that it's linked to or that the programmer chose.
4. A copy reuses what the cell already has, unless a position is to be kept separate, or was. A signal is matched by its name and direction, never by its number.
5. No released routine uses a position that's unconfirmed in its cell. A confirmation doesn't travel with a copy, or outlast a change to the pose.
6. Only a supervisor confirms a slot or releases a routine.
7. A slot isn't freed while a routine uses it.
8. No released routine uses a waiting tool or signal. One that a copy adds waits, even if other copies reuse it or that copy is deleted.
9. Only a supervisor's confirmation of that very slot ends its wait. A confirmation never travels with a copy, or outlasts the freeing of its slot.
10. A copy never adds a signal that has a match, and never guesses between two.
11. A link never outlasts the freeing of either slot, or the teaching or shifting of its source. One that a choice set never outlasts the copy that last chose it.
12. Two positions that don't match each other never share a slot in a copy.
13. A preview changes nothing, and a copy made straight after it does just what it showed.
14. A shift moves all of its positions by exactly the offset, or moves none.
15. A shift never moves a position that's in `except`, or one that the routine doesn't use.
16. Only a programmer's choice lets another copy into a position that was kept separate.
17. A shift never moves another routine's position unless it's told to.

## Other rules that a user would notice
- Names are compared without regard to case, outer spaces or width, so ﾊﾝﾄﾞ is ハンド, and so is ハント゛, since ゛ counts as ﾞ and ゜ as ﾟ. Hiragana and katakana stay different, and a space inside a name counts, as does a variation selector.
- A circled or raised digit is the plain one, so 弁① is 弁1. But a character that stands for digits, and isn't a plain digit of either width, never joins a digit beside it. So 1②, ①2 and ①② are one name, 12 and ⑫ are another, and `1 2` is a third. That goes for ½, ㋀ and ㎡ too. A Roman numeral such as Ⅱ counts as letters.
- Wherever names are compared, − (U+2212), － and - are one character. So are 〜 (U+301C), ～ and ~, and so are ‖ and ∥. The long vowel mark ー is no dash. A name is shown as it was written.
- Stored cells, routines and signals whose names have come to count as one all stay. Nothing new can take such a name until the last of them has gone.
- A new name can't have an invisible character, such as a zero-width space or a byte order mark. It may have a variation selector after a character. A stored name that has one is still shown and copied, and only matches a name that has the same one.
- A cell's name is unique in the factory, a routine's in its cell, and a signal's among its cell's signals of that direction. Positions and tools may share a name.
- Two positions, or two tools, match if the name and every number are the same. So a position that has been taught again no longer matches its original, and only a link or a choice finds it.
- A position goes by its choice, or else its link, or else the lowest match, or else takes a new slot. One that's reused keeps its name, pose and confirmation. Tools and signals have no choices or links.
- A copy links each position that it uses to the slot that it got, whether new or reused. One that's kept separate gets no link, and keeps any that it had. A position has at most one link for each target cell, which the latest copy that didn't follow it sets. Links run one way, and never chain through a third cell.
- A link ends for good when either slot is freed, or when any pose is recorded for its source, even the same one. Teaching or shifting its target leaves it, and so does a request that's refused. Copies from before links were kept left none, and show each slot that they reused as a `match`.
- A link that a `reuse` set also ends when that copy is deleted, even if later copies followed it. Those keep their steps. A later `reuse` takes the link over, even for the same slot, and a link that was replaced doesn't come back. Deleting a routine leaves every other link, and any that was stored before this rule.
- A slot that `separate` adds is never a match until it's freed, even if it's taught or its copy is deleted. It can still be chosen, reached by that choice's link, listed in `namesakes`, and used by a routine that's written by hand. That doesn't travel with a copy, or apply to a slot that was stored before this rule.
- A copy that names one position twice in its choices gets 400, even if the two agree, and so does one whose `reuse` or `separate` is null. Its 409s come in this order: `same_cell`, `position_unused`, `slot_undefined`, `ambiguous_signal`, `positions_merged`, `too_few_slots`, `name_taken`.
- `positions_merged` is about the first position, in order of use, that would share a slot with an earlier one that it doesn't match. Separate copies may still put two such positions in one slot.
- A huge copy may get 503 while its source keeps changing, and then saves nothing.
- A preview ignores an `Idempotency-Key`, so it always shows the cells as they are now. A new position's `namesakes` are the lowest five of the target's positions with its name, whatever their poses, and don't include those that the same copy adds.
- Inputs and outputs are numbered apart, so input 1 and output 1 are different slots.
- A copy takes the lowest free numbers, in the order that its steps first use them. If several slots match, it reuses the lowest.
- A copy gets `ambiguous_signal`, before free slots are counted, if its routine uses a signal that has two matches in the target, or uses two that match each other. The message is about the first such signal, and has the numbers of all that share its name.
- Two identical positions, or tools, in one routine both go to the target's match if it has one, unless a choice or a link says otherwise. If it has none, each takes a free slot.
- A tool or a signal that's defined by hand never waits, even where a waiting one was freed, and nor does one that was stored before waits were kept. It can still be confirmed.
- A waiting slot holds up any routine that uses it, even one that's written by hand. A release is refused first for being released, then for positions, and then for tools and signals.
- Any routine can be copied, released or not, and its copy starts unreleased. It can't be copied into its own cell.
- A routine's steps, a tool, a signal and a cell can't be edited. To change a routine, delete it and add another. A routine can't call another.
- Deleting a routine leaves its slots defined, even those that its copy added. A released routine can't be deleted.
- Recording a pose makes the position unconfirmed, even if the pose is the same. It replaces whatever pose is there, even one that was shifted since it was read. It changes the position for every unreleased routine in the cell that uses it, and is refused if a released one does.
- A shift records a pose for each position that it moves, with all that follows from that. The positions that it leaves keep their confirmations and links. So a released routine only stands in its way by using a position that would move, and one that moves nothing succeeds even for a released routine.
- A shift's 400 comes before its 404, and its 409s come in this order: `position_unused`, `out_of_range`, `released`, `position_shared`. `move_shared` only lifts the last. `position_unused` is about the first such position in `except`. `released` is about the first in order of use, and the released routine with the lowest id that uses it. `position_shared` is about the first that would move, in order of use, and the other routine with the lowest id that uses it.
- A shift gets 400 if its `except` or `move_shared` is null, or if `except` has a number that no slot can have, such as 0.
- A position is confirmed for all tools, so a copy that brings a new tool leaves it confirmed.
- A position that's defined by hand also starts unconfirmed.
- Withdrawing a routine that isn't released does nothing. Only the latest confirmation and release are kept.
- A token that's revoked or replaced is refused even for a request that's still arriving. Only a change that was already being saved may finish.
- Everyone with an account sees every cell. An admin can do what a programmer can, but not what only a supervisor can.
- Admins and account holders are trusted. An admin hands out every token, and no account has a quota.
