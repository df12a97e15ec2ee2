# Copying robot cell programs

This is an HTTP service, on Postgres, for programmers who reuse robot routines between a factory's work cells.

A **cell** is one robot and its equipment. It keeps its positions, tools, input signals and output signals in numbered **slots**. A **routine** is a list of steps that refer to those numbers, such as "move to position 7". The same number means something else in another cell, so a routine can't simply be moved there. A **copy** reuses what the target cell already has, puts the rest in free slots, and rewrites the steps.

No two cells are built quite alike, so a copied position usually needs **teaching**: someone guides the real robot to the right place, and records its **pose**, which is its coordinates and angles. A position **waits** until a supervisor **confirms** it, and so does a tool or a signal that a copy added. When none of a routine's slots is waiting, a supervisor can **release** it for use.

## Copying a routine
You need Stet, and Postgres 14 or later. In the project's folder, this builds the service and starts it on a development database, with its log in server.log:

    export ADMIN_TOKEN=$(openssl rand -hex 16)
    stet run > server.log 2>&1 &
    until curl -s -o /dev/null 127.0.0.1:8080/healthz; do sleep 1; done

The rest runs in the same shell, and its ids are those of a database that starts empty. First add a supervisor, and sign in as them:

    api() { curl -s -w '\n' -X "$1" "127.0.0.1:8080$2" -H "Authorization: Bearer $TOKEN" ${3:+--json "$3"}; }
    TOKEN=$ADMIN_TOKEN
    api POST /accounts '{"name": "佐藤", "role": "supervisor"}'
    TOKEN=$(api POST /accounts/2/token | cut -d'"' -f4)

Then set up two cells. The first has a routine that moves to a part and closes the hand. The second has the same signal for its hand, under another number and in half-width kana.

    size='{"positions": 100, "tools": 10, "inputs": 32, "outputs": 32}'
    pose='{"x": 420, "y": 0, "z": 250.5, "rx": 180, "ry": 0, "rz": -90}'
    api POST /cells '{"name": "組立1", "capacity": '"$size"'}'
    api POST /cells '{"name": "組立2", "capacity": '"$size"'}'
    api POST /cells/1/slots '{"number": 7, "definition": {"kind": "position", "name": "取る", "pose": '"$pose"'}}'
    api POST /cells/1/slots '{"number": 3, "definition": {"kind": "output", "name": "ハンド閉"}}'
    api POST /cells/2/slots '{"number": 12, "definition": {"kind": "output", "name": "ﾊﾝﾄﾞ閉"}}'
    api POST /cells/1/routines '{"name": "取り出し", "steps": [
      {"type": "move", "position": 7, "motion": "linear", "speed_percent": 40},
      {"type": "set_output", "output": 3, "is_on": true}]}'

Now copy the routine, teach and confirm its new position, and release it:

    api POST /routines/1/copies '{"cell_id": 2}'    # position 7 becomes a new 1, and output 3 the existing 12
    api GET /routines/2/review                      # "needs_teaching":[1]
    api POST /routines/2/release                    # refused, as unconfirmed_positions
    taught='{"x": 418.25, "y": 1, "z": 250.5, "rx": 180, "ry": 0, "rz": -90}'
    api PUT /cells/2/slots/position/1/pose "$taught"
    api POST /cells/2/slots/position/1/confirmation "$taught"
    api POST /routines/2/release                    # "released_by":2
    kill $!                                         # stops the service

## Where a copy puts each slot
Two signals **match** if they have the same name and direction. Two positions, or two tools, match if the name and every measurement are the same. Names are compared without regard to case or width, and NOTES.md has the details.

A tool or a signal takes the target's lowest match, or else a new slot. A position takes the first of these that it has:
1. The programmer's **choice**. In a copy's body, `"reuse": [{"from": 7, "to": 12}]` uses the target's position 12 for the source's 7, and `"separate": [8]` gives the source's 8 a new slot, which no later copy takes as a match.
2. Its **link**, which is where an earlier copy put it in that cell. So a position that has been taught there is found again, though it no longer matches.
3. The lowest match.
4. A new slot.

New slots take the lowest free numbers, in the order that the steps first use them. The reply's `origin.slots` has a line for each slot. One that isn't new says why in `reused_by`, which is `choice`, `link` or `match`. A **preview** shows all of this without saving anything.

## Shifting a routine
If a fixture has moved, a **shift** adds one offset to a routine's positions. Its body is like `{"x": 15, "y": -2.5, "z": 0, "except": [1]}`, and the offset can't be all zeros. It counts as teaching each position that it moves, so each has to be confirmed again, and loses its links to other cells.

If a released routine uses one of them, the shift gets `released`, and moves none. If any other routine does, it gets `position_shared`, unless the body has `"move_shared": true`, which moves the position for them all. To leave those where they are, put the review's `shared_positions` in `except`.

## Routes
An account is a `programmer`, a `supervisor` or an `admin`. "Any" means any of those, and they all see every cell. An admin can't do what's listed for a supervisor.

| Route | Who | What it does |
|-|-|-|
| `POST /accounts`, `GET /accounts` | Admin | Adds an account, or lists them |
| `POST`, `DELETE /accounts/:id/token` | Admin | Replaces an account's token, or revokes it. Account 1's is ADMIN_TOKEN, so to end that, change the setting and restart |
| `POST /cells` | Supervisor | Adds a cell, with up to 9,999 slots of each kind. Each kind is numbered from 1 |
| `GET /cells`, `GET /cells/:id` | Any | Lists the cells, or shows one |
| `POST`, `GET /cells/:id/slots` | Any | Defines a free slot, or lists the occupied ones, each with `is_waiting`. `?kind=` narrows the list |
| `DELETE /cells/:id/slots/:kind/:number` | Any | Frees a slot that no routine uses |
| `POST`, `GET /cells/:id/routines` | Any | Adds a routine of up to 10,000 steps, or lists the cell's |
| `GET`, `DELETE /routines/:id` | Any | Shows a routine with its steps, or deletes one that isn't released |
| `POST /routines/:id/copies` | Any | Copies it to `cell_id`, under a new `name` if that's given, and with any choices in `reuse` and `separate` |
| `POST /routines/:id/copy-preview` | Any | Takes a copy's body, and shows the `slots`, `needs_teaching` and `needs_confirming` that the copy would have, or its refusal. A new position's `namesakes` are the lowest five positions that the target already has with that name, whatever their poses |
| `GET /routines/:id/review` | Any | Shows its slots, the waiting positions in `needs_teaching`, the waiting tools and signals in `needs_confirming`, the positions that another routine in its cell uses in `shared_positions`, and a copy's `origin` |
| `PUT /cells/:id/slots/position/:number/pose` | Any | Records the pose that was taught on the robot |
| `POST /routines/:id/shift` | Any | Shifts each position that the routine moves to, apart from any in `except`, and lists them in `shifted`, in order of first use |
| `POST /cells/:id/slots/position/:number/confirmation` | Supervisor | Confirms the position, if it has the pose that's sent |
| `POST /cells/:id/slots/:kind/:number/confirmation` | Supervisor | Confirms a `tool`, `input` or `output`, if it matches the definition that's sent |
| `POST`, `DELETE /routines/:id/release` | Supervisor | Releases a routine, or withdraws it |
| `GET /healthz` | No account needed | Says that the server is up |

- A slot's definition has a `kind` and a `name`. A `position` also has a `pose`, and a `tool` has an `offset`, which is a pose, and a `payload_kg`. A signal's kind is `input` or `output`. A pose is in millimeters and degrees, with up to three decimal places.
- A step's `type` is `move` (`position`, `motion` of `joint` or `linear`, `speed_percent`), `select_tool` (`tool`), `set_output` (`output`, `is_on`), `wait_for_input` (`input`, `is_on`) or `pause` (`milliseconds`).
- A list has `items`, and a `next` to pass as `?after=` if there are more. `?limit=` asks for a shorter page.
- To retry a write safely, send it with the same `Idempotency-Key` header. A key that's sent again with another body gets `key_reused`. A retry gets `already_done` if the first reply can't be shown again, as when its copy has been deleted.
- A refusal has an `error` in words. A 409 also has a `code`: `too_few_slots`, `ambiguous_signal`, `positions_merged`, `position_unused`, `position_shared`, `out_of_range`, `name_taken`, `same_cell`, `slot_occupied`, `beyond_capacity`, `slot_undefined`, `slot_in_use`, `pose_differs`, `definition_differs`, `unconfirmed_positions`, `unconfirmed_equipment`, `released`, `token_is_setting`, `key_reused` or `already_done`.

## Deploying and upgrading
`stet release` builds the service into out/. It needs ADMIN_TOKEN, and uses the Postgres that DATABASE_URL names. It listens on HOST and PORT, which are 127.0.0.1 and 8080 unless you set them. Several servers can share a database.

To upgrade, stop the old servers first. If the way that names are compared has changed, the first start goes through every stored name before it serves, which took 14 seconds for 350,000 slots. An older build that would break a rule won't start on an upgraded database.

## What's proved, and what's only tested
A request reads from the database, decides what to do, and saves that. **The proofs cover the deciding. All reading and saving is only tested,** though the database checks some rules itself on every write. Nor do the proofs say that a request finishes in time. They rely on three things that are only tested: which spellings of a name count as the same, which slot each step refers to, and which of a cell's capacities is for each kind of slot.

This is what guards each of the rules that must always hold, as NOTES.md numbers them.

| Rule | Proved | Checked by the database | Only tested |
|-|-|-|-|
| 1. A copy overwrites nothing | It only fills slots that are free, that the cell has and that its steps use. It saves nothing but those, the routine, its origin and its links | Only a position's pose can be redefined, and a routine's steps never change | |
| 2. A copy is whole or absent | Its plan is refused for a bad choice, an ambiguous signal, merged positions or too few slots, in that order, and for nothing else | | It's saved whole or not at all, through crashes, retries and races |
| 3. A copy does what the original does | Only the steps' slot numbers change. Each slot matches the original's, unless it goes by a choice or a link. Positions that don't match never share a slot | | |
| 4. A copy reuses what's there | Each slot goes where "Where a copy puts each slot" says, and `origin.slots` reports that. A signal with two matches is refused | | |
| 5. A separate position stays so | A copy marks just the slots that it adds for `separate`. Only a choice or a link leads into one | The mark never changes | Any such link is a choice's |
| 6. A link ends when it should | A copy marks just the links that its choices set as its own | A link is deleted when either slot is freed, its source's pose is recorded, or the copy that it's marked with is deleted | |
| 7. A preview tells the truth | It's planned as a copy is, shows the same `slots`, and lists what would wait as a review does. The compiler checks that it saves nothing | | Its `namesakes` are right |
| 8. Nothing that's released uses a waiting slot | A release goes ahead if, and only if, the routine is unreleased and each of its slots was found not to be waiting. No other route calls the code that releases. A review lists exactly the slots that hold it up, and a copy marks each slot that it adds as a copy's | No released routine uses a waiting slot. A new slot is unconfirmed, a copy's mark never changes, and a confirmation can't outlast a change of pose | A slot's `is_waiting` is right, and a confirmation needs the right pose or definition |
| 9. Only a supervisor confirms or releases | A route that asks for a supervisor lets in no other role | The account that's recorded is a supervisor's | A token signs in the right account, the right routes ask for a supervisor, and the account that's recorded is the caller's |
| 10. A slot in use isn't freed | | A slot can't be deleted while any routine's steps use it | |
| 11. A shift moves just what it should | It moves each of the routine's positions that isn't in `except`, once, by exactly the offset, and no other. It's never wrongly refused as `position_unused` or `out_of_range`. Without `move_shared`, it moves no position that another routine was found to use | | Those routines are found, and its other refusals are right. It's saved whole or not at all |

Take anything else as only tested, such as which names are accepted, the codes and words of refusals, and upgrades.
- The tests in src/scenes run the server on Postgres. Some compare it with a plain model (src/model.tests), over drawn sequences of requests and over pairs that race. Others find every route by themselves, and try it with each role and with a token that ends while the request arrives.
- The scripts in test/ race two built servers, and try the largest cells and routines. With the names that are slowest to compare, the largest copy takes about five seconds. With short names it takes one or two, and so does the largest shift.

`stet prove --thorough` runs the proofs, and `stet test --thorough --scripts` runs the tests.
