# Notes

## Open questions about the spec
- **When do two positions, or two tools, match?** The spec only says that for signals. Here they match if the name and every number are the same. Two cells may each have a "pick" at different places, and reusing one for the other would send the robot to the wrong place with nobody asked to check. The cost is that a position which has been taught again no longer matches its original, so a later copy that needs it adds another.
- **Who confirms a position?** Here a programmer records the pose that was taught, and a supervisor confirms it.
- **Is an admin trusted not to act as a supervisor?** Here they are. An admin's own token can't confirm or release, but an admin hands out every token, so could use a supervisor's.
- **What if a released routine's position has to be taught again?** Here that's refused until the release is withdrawn, so that work on a copy can't change a routine that's running.
- **Is a position confirmed for one tool, or for all?** The spec says "in that cell", so for all. A copy that brings a new tool to a confirmed position doesn't make it unconfirmed, but that copy's review shows that the tool is new.
- **Should a new signal or tool be confirmed before a release, as a position is?** Here it isn't, and only the review of the copy that added it shows it as new. If that copy is deleted and made again, or another routine is copied, the signal shows as reused though nobody has wired it, and the routine can be released.
- **Should a copy share a position with the routines that are already there?** Here it does if they match. So teaching it for the copy also moves it for the cell's unreleased routines, which then need it confirmed again, and the review doesn't name them. Two identical positions in one routine also become one if the target has a match, and can't then be taught apart. The alternative is to give a copy positions of its own, which takes more slots.
- **Which spellings are the same name?** Here 弁① is 弁1, so if those are different valves, a copy drives the wrong one. But 1〜3 isn't 1～3, 弁−1 isn't 弁－1, and a kanji with a variation selector isn't the plain one, so a copy adds a second signal. The alternative is a list of the factory's own, and stored names would have to be checked against it first.
- **Is everyone with an account trusted not to overload the service?** Here they are. Nothing limits how many routines or requests one has, and a copy into a full cell holds one of the server's cores for between a quarter of a second and several seconds.
- **Do inputs and outputs share their numbers?** Here they don't, as on most controllers, so input 1 and output 1 are different slots.

## Rules that must always hold
1. A copy never overwrites an occupied slot, or changes a routine that's already in the cell.
2. A copy is made whole or not at all. If there are too few free slots, nothing changes.
3. A copied routine does what the original does: the same steps in the same order, each with a slot that means the same thing.
4. A copy reuses what the cell already has. A signal is matched by its name and direction, never by its number.
5. No released routine uses a position that's unconfirmed in its cell. A confirmation doesn't travel with a copy, or outlast a change to the pose.
6. Only a supervisor confirms a slot or releases a routine.
7. A slot isn't freed while a routine uses it.

## Other rules that a user would notice
- Names are compared without regard to case, outer spaces or width, so ﾊﾝﾄﾞ is ハンド. A circled or raised digit is the plain one, so 弁① is 弁1. Hiragana and katakana stay different, and a space inside a name counts.
- A new name can't have an invisible character, such as a zero-width space or a byte order mark. It may have a variation selector after a character. A stored name that has one is still shown and copied, and only matches a name that has the same one.
- A cell's name is unique in the factory, a routine's in its cell, and a signal's among its cell's signals of that direction. Positions and tools may share a name.
- A copy takes the lowest free numbers, in the order that its steps first use them. If several slots match, it reuses the lowest.
- Two identical positions, or tools, in one routine both go to the target's match if it has one. Otherwise each takes a free slot.
- A signal that a copy adds isn't wired by that. That copy's review shows it as new, but it doesn't hold up a release.
- Any routine can be copied, released or not, and its copy starts unreleased. It can't be copied into its own cell.
- A routine's steps, a tool, a signal and a cell can't be edited. To change a routine, delete it and add another. A routine can't call another.
- Deleting a routine leaves its slots defined, even those that its copy added. A released routine can't be deleted.
- Recording a pose makes the position unconfirmed, even if the pose is the same. It changes the position for every unreleased routine in the cell that uses it.
- A position that's defined by hand also starts unconfirmed.
- Withdrawing a routine that isn't released does nothing. Only the latest confirmation and release are kept.
- A token that's revoked or replaced is refused even for a request that's still arriving. Only a change that was already being saved may finish.
- Everyone with an account sees every cell. An admin can do what a programmer can, but not what only a supervisor can.
