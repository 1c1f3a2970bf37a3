# Machining Within Tool Life

This is an HTTP service for a maker of bone plates. It gives each machining cell only as many parts as its cutting tools can finish, and records which tool cut each part. When a tool breaks, the parts that it cut since its last good check are held for an inspector.

## Running it

    stet build
    ADMIN_NAME=admin ADMIN_PASSWORD='a long password' tmp/main

It listens on `HOST` and `PORT` (127.0.0.1:8080), and keeps its data in the folder `DATA` (data/). Run this in another shell to enter an order, claim a job and trace a breakage:

```sh
call() { curl -s -X "$2" "127.0.0.1:8080$3" -H "Authorization: Bearer $1" ${4:+--json "$4"}; echo; }
login() {
  curl -s 127.0.0.1:8080/login -d "name=$1&password=a long password" |
    sed 's/.*"token":"\([^"]*\)".*/\1/'
}
hire() {
  call "$(login admin)" POST /accounts \
    '{"name":"'$1'","role":"'$2'","password":"a long password"}' >&2
  login "$1"
}
pat=$(hire pat planner); sam=$(hire sam setter); ida=$(hire ida inspector); cell=$(hire cell-1 machine)

call "$pat" PUT /tool-types/drill '{"allowed_minutes":10}'
call "$sam" POST /tools '{"id":"D1","tool_type":"drill","used_minutes":4}'
call "$sam" POST /tools '{"id":"D2","tool_type":"drill"}'
call "$pat" POST /orders '{"id":"A","product":"Tibia plate","due":"2027-04-01","quantity":20,
  "operations":[{"name":"holes","tools":[{"tool_type":"drill","minutes":2.5}]}]}'

# The job has 6 of the 20 parts: 2 for D1, and 4 for its spare.
job=$(call "$cell" POST /claims '{"tools":["D1","D2"]}' | cut -d '"' -f 6)
call "$cell" POST "/jobs/$job/cuts" '{"cuts":[{"serial":"A-00001","tool":"D1"}]}'
call "$cell" POST /tools/D1/checks '{"cuts":1}'
call "$cell" POST "/jobs/$job/cuts" '{"cuts":[{"serial":"A-00002","tool":"D1"}]}'
call "$cell" POST /tools/D1/breakage

call "$ida" GET /holds          # only A-00002
call "$sam" GET /tool-changes   # D1 is broken, and this job will wear out D2
call "$ida" POST /parts/A-00002/release '{"tool":"D1","note":"Holes are in tolerance."}'
call "$ida" GET /parts/A-00002/history
```

## The API

| Who | Request | Body |
|-|-|-|
| anyone | `POST /login` | `name`, `password`. The `token` lasts 30 days |
| any account | `POST /logout`, `POST /password` | the second takes `old_password`, `new_password` |
| admin | `POST /accounts` | `name`, `password`, `role`: planner, setter, inspector or machine |
| admin | `POST /accounts/:name/disable` | |
| planner | `PUT /tool-types/:id` | `allowed_minutes`. This stops each job that would take a tool past the new limit |
| planner | `POST /orders` | as above. The minutes are for one part |
| planner | `POST /orders/:id/parts` | `quantity`. The reply is the order, with the new serial numbers in `added` |
| planner | `POST /orders/:id/split` | the new order's `id`, `due`, `quantity` |
| planner | `POST /orders/:id/pause`, `POST /orders/:id/unpause` | none. A paused order gets no new job |
| setter | `POST /tools` | `id`, `tool_type`, optional `used_minutes` |
| setter | `POST /tool-changes/:id/close` | optional `replacement` |
| machine | `POST /claims` | all its loaded `tools`, optional `max_parts`. The reply's `job` may be null |
| the job's machine, setter | `POST /jobs/:id/cuts` | `cuts`, each a `serial` and a `tool` |
| the job's machine, setter | `POST /jobs/:id/stop` | |
| the tool's machine, setter, inspector | `POST /tools/:id/checks` | a good check, with the number of `cuts` that the tool had made by then |
| inspector | `POST /tools/:id/checks/withdraw` | the number of `cuts` that were really seen, from 0 to the tool's `checked_cuts` |
| the tool's machine, any machine in whose job it has cut, setter, inspector | `POST /tools/:id/breakage` | |
| inspector | `POST /parts/:serial/release` | `tool`, optional `note` |
| inspector | `POST /parts/:serial/scrap` | optional `note` |
| inspector | `POST /parts/:serial/rework` | `operation` (counted from 1), `tool_types`, optional `note` |

Any account may `GET` these:

- `/orders`, `/orders/:id`, `/orders/:id/parts`, `/parts/:serial`, `/parts/:serial/history` and `/holds`
- `/tool-types`, `/tools`, `/tools/:id`, `/tools/:id/cuts` and `/tools/:id/checks`
- `/jobs` (those running), `/jobs/:id`, `/tool-changes` (those open), `/tool-changes/:id` and `/accounts`

A list has `items` and `next`, and takes `?from=NEXT&limit=100`. A refusal has an `error` code and a `message`. To retry a write safely, send an `Idempotency-Key` header. The admin knows each first password, so its owner should change it.

**A machine** cuts each part of its job with the tools in that part's `tools_left`. It reports every cut that it began, in order, including one in which a tool broke. If a spare made the cut, it names the spare. The job finishes with its last cut. When a reply marks a part `is_held` or a tool `is_broken`, the machine should skip those, stop the job and claim again. When the `status` is `stopped`, it should report what it has cut, and claim again. A stopped part keeps its cuts, and its `types_left` lists the types of tool that its operation still needs.

**An inspector** releases a held part, scraps it, or sends it back for rework. **Enter a rework before the release.** The cut in which a tool broke counts as made, so a part that's released first may move on without it.

**A mistyped check** isn't put right by a lower one, which may just be late, so an inspector withdraws it. Earlier checks then vouch for no more than the withdrawal's `cuts`. If the tool has broken, the parts of the withdrawn cuts are held at once, unless they've been released for that tool.

## Limits

**A suspect part can escape a hold.**

- The order of reports stands for the order of cuts. If cuts are reported out of order, a breakage can hold the wrong parts.
- A second pass by one tool on a part in one job is taken for a repeated report. It adds no wear, and can escape a hold.
- Any machine can list an idle tool, and then check it. If that claim gets `check_due`, the tool's own machine or a person has to check it.

**Some things give no warning.**

- A limit that's lowered below one part's minutes leaves the order waiting.
- A stopped job's parts can go to a second machine before the first hears of the stop.
- A `worn` tool change stays open after its job stops, and may be closed with no replacement.

**Some things are final.**

- A breakage can't be undone, and no good check can follow it.
- An order can be paused, but not edited or canceled.
- An account keeps its role, and disabling it is final. An admin can't be disabled.

**Sizes are limited.**

- Minutes have two decimal places.
- An order has up to 50 operations of 50 tool types each, and up to 10,000 parts, scrapped ones included. Adding more parts gets 409 `too_many_parts`.
- Serial numbers can pass five digits, but `/orders/:id/parts` and `/holds` then list A-100000 before A-99999.
- A claim lists up to 500 tools and gets up to 500 parts. A retry of the widest claim gets 409 `already_done`, and its job is in `/jobs`.
- A report has up to 1,000 cuts.
- A claim gets 409 `check_due` while one of its tools has 10,000 unchecked cuts. A spare that no claim lists can have more, and so can a tool after a withdrawal.
- A breakage is saved whole or not at all. With the longest ids, one of 50,000 unchecked cuts is saved, but one of 100,000 gets 413.
- A withdrawal for a broken tool is saved whole too. If it gets 413 or 422, send it in steps of up to 50,000 cuts.
- A change of limit has 5 seconds to stop all its jobs, which was enough for 200 jobs of 500 parts.
- Parts and jobs stay in memory for good, at about 10 million parts to a GB, and most writes get 507 once it's full. Give the server 1 GB or more (`STET_MEMORY`), so that the largest breakage still fits then.

## Upgrading

Back up the data folder, and start the new build on it. An older build may refuse data that a newer one has written. For example, one without pauses and withdrawals refuses data that has either. The files in saved/ number the versions of the data.

- On data from version 0002 or before, the first start moves the holds to a table, at about 5 seconds a million.
- A full report on a job of that age can get 422 if its parts have had thousands of history entries since. Send it in smaller pieces.
- A part that was returned by a stop under version 0003 or before needs its whole operation, whatever that job reports later.
- A job that an older build left running past a lowered limit is stopped when that limit is set again, or when a report names the tool, even as a repeat.
- The proofs marked † below don't cover upgraded data. On it, those rules are only tested, and the size of an order is checked as each change is saved.

## What's proved, and what isn't

The proofs are about what was reported, and nothing can check that a report is true. Those marked † assume that the data began empty, and was never upgraded or changed by other means.

**These are proved for every route, and also checked before each change is saved.**

- No job is planned with a broken tool, or beyond a tool's allowed minutes. Wear is never reduced.
- No serial number is removed, and each is in exactly one order. No order grows past 10,000 parts.†
- Only a waiting part with no hold changes order or joins a job, and a paused order's parts join none.
- Only an inspector lifts a hold, withdraws a check or takes a part back to an earlier operation, and the record names them.
- Each change to a part adds to its history, apart from the upgrade that moves its holds. No history entry, cut or check is edited or removed.
- Scrapping and breaking are final, and an order changes only by being paused or unpaused.

**These are proved for every route, but not checked as the server runs.†**

- A part is held for a tool exactly when the tool has broken, made a cut in it that no standing check vouches for, and no release for that tool has followed that cut.
- A tool's list of cuts and the parts' histories have the same cuts, once each.
- A cut wears its tool by the order's minutes, and a job reserves just those for the cuts that it has left. No running job's reserved minutes would take a tool past its limit.
- A part finishes an operation only once each type of tool has cut it for that operation. A rework's cuts are made in a job that's claimed after it.

**These are proved for the function that does the work,** if the request fits in the server's time and memory.

- Sizing finds the most parts that the free minutes can finish, up to the number wanted. A job gives each part a tool of every type that it still needs, and of no other.
- A report is accepted exactly when each cut is of one of the job's parts, by a type in its operation, however late it comes. Each cut is then in its part's history.†
- A new limit stops just the jobs that would pass it.
- A check vouches for no more cuts than it gives.
- An unbroken tool's breakage is accepted, and holds just the parts of its unchecked cuts. A machine is permitted to report it exactly when it has or has used the tool.
- A withdrawal lifts no hold. It holds just the parts that it makes suspect, and none that was released for that tool.†
- A release lifts just the hold that it names. A rework changes no hold, cut or other part.
- A split moves just the number asked for, from the highest waiting numbers. Adding parts adds just the number asked for, and changes no job, tool, hold or other part.

**These are checked on every call.** The proofs rest on them, and trust the store's library. A request that fails one saves nothing.

- A new serial number, job id or place in a history is unused, and an order has a part to number on from.
- A part is ready as it joins a job, a tool isn't reserved twice, reserved minutes belong to a running job, and minutes stay in range.

**These are only tested.**

- That routes pass on what was sent and reply with what's stored, and that `/holds` lists every held part.
- That each route asks for the right permission.
- Which group, parts and tools a claim picks, and that its job is as large as it could be.
- That a job finishes with its last cut, and that a spare's cut or a late one counts when it should.
- Making and reading serial numbers, and opening tool changes.
- Upgrades, speed, crashes and simultaneous requests.

`stet prove` runs the proofs, and `stet test --scripts` runs the tests. These compare random shifts with a plain model, and run the built server at its largest sizes and on older data. NOTES.md has the finer rules.
