# Copying robot cell programs

An HTTP service, on Postgres, that copies a robot routine from one work cell to another. It reuses the positions, tools and signals that the target cell already has, puts the rest in free slots, and rewrites the routine's steps. It remembers where each position went, so one that has been taught is reused by later copies. A programmer can choose otherwise, and preview a copy first. They can also shift a routine's positions by one offset. A supervisor releases the copy once each position that it uses is confirmed in that cell, and so is each of its tools and signals that a copy put there. NOTES.md has the rules.

## Running it
Postgres 14 or later has to be installed.

    export ADMIN_TOKEN=$(openssl rand -hex 16)
    stet run        # builds it, and serves it on a development database

`stet release` builds it into out/, for the Postgres that DATABASE_URL names. It listens on HOST and PORT, which are 127.0.0.1 and 8080 unless you set them. Several copies can share a database. To upgrade, stop the old ones first. If the way that names are compared has changed, the first start goes through every stored name before it serves, which took 14 seconds for 350,000 slots. An older build that would break a rule won't start on an upgraded database.

On an empty database, this copies a routine from cell 1 to cell 2, and releases it:

    api() { curl -s -w '\n' -X "$1" "127.0.0.1:8080$2" -H "Authorization: Bearer $TOKEN" ${3:+--json "$3"}; }
    TOKEN=$ADMIN_TOKEN
    api POST /accounts '{"name": "佐藤", "role": "supervisor"}'
    TOKEN=$(api POST /accounts/2/token | cut -d'"' -f4)

    size='{"positions": 100, "tools": 10, "inputs": 32, "outputs": 32}'
    pose='{"x": 420, "y": 0, "z": 250.5, "rx": 180, "ry": 0, "rz": -90}'
    api POST /cells '{"name": "組立1", "capacity": '"$size"'}'
    api POST /cells '{"name": "組立2", "capacity": '"$size"'}'
    api POST /cells/1/slots '{"number": 7, "definition": {"kind": "position", "name": "取る", "pose": '"$pose"'}}'
    api POST /cells/1/slots '{"number": 3, "definition": {"kind": "output", "name": "ハンド閉"}}'
    api POST /cells/2/slots '{"number": 12, "definition": {"kind": "output", "name": "ﾊﾝﾄﾞ閉"}}'
    api POST /cells/1/routines '{"name": "取り出し", "steps": [
      {"type": "move", "position": 7, "motion": "linear", "speed_percent": 40},
      {"type": "set_output", "output": 3, "is_on": true}]}'

    api POST /routines/1/copies '{"cell_id": 2}'    # position 7 becomes a new 1, and output 3 the existing 12
    api GET /routines/2/review                      # "needs_teaching":[1]
    api POST /routines/2/release                    # refused
    taught='{"x": 418.25, "y": 1, "z": 250.5, "rx": 180, "ry": 0, "rz": -90}'
    api PUT /cells/2/slots/position/1/pose "$taught"
    api POST /cells/2/slots/position/1/confirmation "$taught"
    api POST /routines/2/release                    # released

## Routes
An account is a `programmer`, a `supervisor` or an `admin`. "Any" means any of those.

| Route | Who | What it does |
|-|-|-|
| `POST /accounts`, `GET /accounts` | Admin | Adds an account, or lists them |
| `POST`, `DELETE /accounts/:id/token` | Admin | Replaces an account's token, or revokes it. Account 1's is ADMIN_TOKEN, so to end that, change the setting and restart |
| `POST /cells` | Supervisor | Adds a cell, with up to 9,999 slots of each kind |
| `GET /cells`, `GET /cells/:id` | Any | Lists the cells, or shows one |
| `POST`, `GET /cells/:id/slots` | Any | Defines a free slot, or lists the occupied ones, which `?kind=` narrows |
| `DELETE /cells/:id/slots/:kind/:number` | Any | Frees a slot that no routine uses |
| `POST`, `GET /cells/:id/routines` | Any | Adds a routine of up to 10,000 steps, or lists the cell's |
| `GET`, `DELETE /routines/:id` | Any | Shows a routine with its steps, or deletes it. That ends the links that its `reuse` set, unless a later one took them over |
| `POST /routines/:id/copies` | Any | Copies it to `cell_id`, under a new `name` if that's given, and with any choices in `reuse` and `separate` |
| `POST /routines/:id/copy-preview` | Any | Takes a copy's body, and shows the `slots`, `needs_teaching` and `needs_confirming` that the copy would have, or its refusal. A new position's `namesakes` are the lowest five of the target's positions with that name |
| `GET /routines/:id/review` | Any | Shows its slots, the positions in `needs_teaching`, the waiting tools and signals in `needs_confirming`, the positions that another routine in its cell uses in `shared_positions`, and how a copy was remapped |
| `PUT /cells/:id/slots/position/:number/pose` | Any | Records the pose that was taught on the robot |
| `POST /routines/:id/shift` | Any | Adds `x`, `y` and `z` to each position that the routine moves to, apart from any in `except`, and lists them in `shifted`, in order of first use |
| `POST /cells/:id/slots/position/:number/confirmation` | Supervisor | Confirms the position, if it has the pose that's sent |
| `POST /cells/:id/slots/:kind/:number/confirmation` | Supervisor | Confirms a `tool`, `input` or `output`, if the definition that's sent matches it as a copy would judge |
| `POST`, `DELETE /routines/:id/release` | Supervisor | Releases a routine, or withdraws it |
| `GET /healthz` | No account needed | Says that the server is up |

- A definition has a `kind` and a `name`. A `position` also has a `pose`, and a `tool` has an `offset`, which is a pose, and a `payload_kg`. A signal's kind is `input` or `output`. A pose is in millimeters and degrees, with up to three decimal places.
- A listed slot has `is_waiting`. That's true for an unconfirmed position, and for a tool or a signal that a copy added and that no supervisor has confirmed.
- A step's `type` is `move` (`position`, `motion` of `joint` or `linear`, `speed_percent`), `select_tool` (`tool`), `set_output` (`output`, `is_on`), `wait_for_input` (`input`, `is_on`) or `pause` (`milliseconds`).
- In a copy's body, `"reuse": [{"from": 7, "to": 12}]` uses the target's position 12 for the source's 7, and `"separate": [8]` gives the source's 8 a new slot, which no later copy takes as a match. Any other position follows its link from an earlier copy, or else takes the lowest match, or else a new slot. Each line of `origin.slots` that isn't new says which in `reused_by`: `choice`, `link` or `match`.
- A shift's body is like `{"x": 15, "y": -2.5, "z": 0, "except": [1]}`, and its offset can't be all zeros. It counts as teaching each position that it moves. So that position has to be confirmed again, and loses its links to other cells. If a released routine uses one, the shift gets `released` and moves none. If any other routine does, it gets `position_shared`, unless the body has `"move_shared": true`, which moves it for them all. To leave those where they are, put the review's `shared_positions` in `except`.
- Names are compared as NOTES.md says, which ignores case and width. Three pairs that are each one Shift_JIS code stay different: ― and —, ¥ and `\`, and ‾ and ~. So a copy adds a signal beside one whose name only differs in that way, and the new one waits.
- A list has `items`, and a `next` to pass as `?after=` if there are more.
- A refusal has an `error` in words. A 409 also has a `code`: `too_few_slots`, `ambiguous_signal`, `positions_merged`, `position_unused`, `position_shared`, `out_of_range`, `name_taken`, `same_cell`, `slot_occupied`, `beyond_capacity`, `slot_undefined`, `slot_in_use`, `pose_differs`, `definition_differs`, `unconfirmed_positions`, `unconfirmed_equipment`, `released` or `token_is_setting`.
- To retry a write safely, send it with the same `Idempotency-Key` header.

## What's proved, and what isn't
A copy or a shift first reads from the database, then works out a plan, and then saves it. **The proofs cover the plan, and not the reading or the saving.** So everything that's proved below goes by what was read, and ends where a result is handed over to be saved. Nor do the proofs say that a request always succeeds, or finishes in time.

They also rely on three things that are only tested: which spellings of a name count as the same, which slot each step refers to, and which of a cell's capacities is for each kind of slot.

**Proved of one copy's plan,** for any routine, cells, choices and links:
- It only fills slots that the target cell has, that are free and that the copied steps use. No two of the original's slots share a new one.
- It has the original's steps in their order, with only their slot numbers changed.
- Each step's slot matches the original's: a signal has the same name and direction, and a position or a tool has the same name and measurements. The only exception is a position that goes by a choice or a link, which may have any name and pose.
- A position goes by its choice, or else its link, or else the lowest match, or else takes a new slot. A tool or a signal takes the lowest match, or else a new slot. So it adds nothing that the target has a match for, except a position that's kept separate.
- A position that an earlier copy kept separate is never a match, so a step only goes there by a choice or a link. That any such link is a choice's is only tested.
- Two of the routine's positions that don't match each other never share a slot. Separate copies may still put two such positions in one.
- It takes the lowest free numbers, in the order that the steps first use them.
- It's refused for the first of these that applies, and for nothing else:
  1. A choice is for a position that the routine doesn't use.
  2. A choice is of a position that the target doesn't have.
  3. The routine uses a signal that has two matches in the target, or two signals that match each other.
  4. Two positions that don't match would go to one slot.
  5. The target has too few free slots of some kind.

**Proved of a shift's plan,** for any routine, poses and offset:
- It has just the positions that the routine moves to and that aren't in `except`, once each, in order of first use.
- Each new pose is the old one plus exactly the offset, with the same angles.
- It's refused if `except` names a position that the routine doesn't use. Failing that, it's refused if a position would be beyond a pose's limits. It's never refused for either reason wrongly, and the position that it names as out of range is the first. That it has no other reason to refuse is only tested.

**Proved of the routes:**
- A copy is planned for the routine, the target cell and the choices that were sent, with the links from the routine's cell to that one.
- A copy that succeeds hands over its plan's slots and steps, unaltered, to be saved in the target cell, with each new slot marked as added by a copy, and just those for `separate` marked as separate. It also hands over its `origin` and its links, and nothing else.
- A copy's `origin.slots` has one line for each slot that the original uses. Each line has the right number in the copy, and the right `is_new` and `reused_by`.
- A copy links each of its positions to the slot that it got, unless that position was kept separate or already followed its link. Just the links that its choices set are marked as that copy's.
- A preview is planned just as a copy is, is refused if that planning is, and shows the same `slots`. It lists the positions that would need teaching, and the tools and signals that would be waiting. The compiler checks that it saves nothing.
- A shift is planned for the routine and the offset that were sent, from the poses in that routine's cell. One that succeeds hands over the whole plan, once, to be saved in that cell, and nothing else. Its reply lists the plan's positions.
- Without `move_shared`, a shift hands over no position that another routine was found to use. Finding those is only tested, and so is that it isn't refused as `position_shared` otherwise.
- A release goes ahead if, and only if, the routine is unreleased, each position that it moves to is confirmed in its cell, and none of its tools and signals is waiting there. No other route calls the code that releases.
- A review's `needs_teaching` is exactly the unconfirmed positions that the routine moves to. Its `needs_confirming` is exactly the waiting tools and signals that it uses, once each, in order of first use. Its `shared_positions` is exactly those of its positions that another routine was found to use, once each, in that order.
- A route that asks for a supervisor lets in that role, and no other, once their token has been checked.

**Checked by the database on every write,** whichever route makes it:
- A slot has one definition, and can't be freed and refilled in one transaction. Only a position's pose can be changed, and its confirmation can't outlast a change.
- A link joins two positions that exist, and a position has at most one for each other cell. It's deleted when either slot is freed, when its source's pose is recorded, even the same pose, or when the copy that it's marked with is deleted.
- A routine's steps and cell never change, and a released one isn't deleted.
- The table of the slots that each routine uses lists exactly those in its steps. Going by that table, a slot isn't freed while a routine uses it, and no released routine uses an unconfirmed position or a waiting tool or signal.
- A slot's mark that a copy added it never changes, so only a confirmation of that slot ends its wait. Nor does a position's mark that it's separate.
- A new slot is unconfirmed, and a new routine is unreleased, so neither travels with a copy.
- Account 1 has no stored token, so ADMIN_TOKEN is its only one.
- The account that's recorded as confirming or releasing is a supervisor's. That it's the caller's is only tested.

**Only tested:**
- All reading and saving, such as that each position is stored with the pose that a shift planned for it, and the routes' other refusals. The server has to agree with a plain model (src/model.tests) over 38 drawn sequences of 160 requests, and over fourteen pairs of requests that race. In those sequences each copy is previewed first, and the stored links are compared after every request.
- A preview's `namesakes`, and the order of its `needs_confirming`. That a position can't be named twice, and where `same_cell` and `name_taken` come among the refusals.
- A slot's `is_waiting`, that a confirmation is refused unless the definition matches, and the order of a release's refusals.
- Who is signed in, and which routes ask for a supervisor or an admin. A test that finds every route by itself checks that no request from a programmer or an admin confirms a slot, or changes a released routine or a slot that it uses.
- That every route refuses a token that was revoked or replaced while the request was arriving.
- That an upgrade keeps stored names, leaves stored tools and signals not waiting, shows what older copies reused as `match`, leaves their links and separate positions as they were, and lets nothing new take a stored name's twin, whatever fails as it starts.
- Which names are accepted, the name that a copy gets, and the codes and numbers in a copy's refusals.
- A shift's 400s, its `released` and that it comes before `position_shared`, and the codes and messages of its other refusals.
- That a copy or a shift is saved whole or not at all, through crashes, retries and races.
- The real program. test/real_size.py races two servers, and runs the largest cell and routine, with the names that are slowest to compare. That copy takes about five seconds. test/real_choices.py makes copies with 9,999 choices or links, and short names, which take one or two. test/real_shifts.py races shifts, and shifts 9,999 positions, which takes one or two seconds.
