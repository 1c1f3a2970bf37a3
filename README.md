# Machining Within Tool Life

An HTTP service that gives machining cells only as many parts as their cutting tools can finish, and traces suspect parts when a tool breaks.

## Running it

    stet build
    ADMIN_NAME=admin ADMIN_PASSWORD='a long password' tmp/main

It listens on `HOST` and `PORT` (127.0.0.1:8080), and keeps its data in the folder `DATA` (data/). On data from a release that kept holds in their parts' rows, its first start moves them to a table, at about 5 seconds a million. Take a backup before an upgrade, since an earlier release may refuse data that this one has written. The last one does once there's a paused order or a withdrawal. In another shell:

```sh
call() { curl -s -X "$2" "127.0.0.1:8080$3" -H "Authorization: Bearer $1" ${4:+--json "$4"}; echo; }
login() {
  curl -s 127.0.0.1:8080/login -d "name=$1&password=a long password" |
    sed 's/.*"token":"\([^"]*\)".*/\1/'
}
hire() {
  call "$(login admin)" POST /accounts \
    '{"name":"'$1'","role":"'$2'","password":"a long password"}' >&2
  login "$1"
}
pat=$(hire pat planner); sam=$(hire sam setter); ida=$(hire ida inspector); cell=$(hire cell-1 machine)

call "$pat" PUT /tool-types/drill '{"allowed_minutes":10}'
call "$sam" POST /tools '{"id":"D1","tool_type":"drill","used_minutes":4}'
call "$sam" POST /tools '{"id":"D2","tool_type":"drill"}'
call "$pat" POST /orders '{"id":"A","product":"Tibia plate","due":"2027-04-01","quantity":20,
  "operations":[{"name":"holes","tools":[{"tool_type":"drill","minutes":2.5}]}]}'

# The job has 6 of the 20 parts: 2 for D1, and 4 for its spare.
job=$(call "$cell" POST /claims '{"tools":["D1","D2"]}' | cut -d '"' -f 6)
call "$cell" POST "/jobs/$job/cuts" '{"cuts":[{"serial":"A-00001","tool":"D1"}]}'
call "$cell" POST /tools/D1/checks '{"cuts":1}'
call "$cell" POST "/jobs/$job/cuts" '{"cuts":[{"serial":"A-00002","tool":"D1"}]}'
call "$cell" POST /tools/D1/breakage

call "$ida" GET /holds          # only A-00002
call "$sam" GET /tool-changes   # D1 is broken, and this job will wear out D2
call "$ida" POST /parts/A-00002/release '{"tool":"D1","note":"Holes are in tolerance."}'
call "$ida" GET /parts/A-00002/history
```

## The API

| Who | Request | Body |
|-|-|-|
| anyone | `POST /login` | `name`, `password`. The `token` lasts 30 days |
| any account | `POST /logout`, `POST /password` | the second takes `old_password`, `new_password` |
| admin | `POST /accounts` | `name`, `password`, `role`: planner, setter, inspector or machine |
| admin | `POST /accounts/:name/disable` | |
| planner | `PUT /tool-types/:id` | `allowed_minutes`. This stops, in the planner's name, each job with minutes reserved on a tool of the type whose used and reserved minutes exceed the limit |
| planner | `POST /orders` | as above. The minutes are for one part |
| planner | `POST /orders/:id/parts` | `quantity`. The reply is the order, with the new serial numbers in `added` |
| planner | `POST /orders/:id/split` | the new order's `id`, `due`, `quantity` |
| planner | `POST /orders/:id/pause`, `POST /orders/:id/unpause` | none. The reply is the order, with `is_paused`, even if it was already so |
| setter | `POST /tools` | `id`, `tool_type`, optional `used_minutes` |
| setter | `POST /tool-changes/:id/close` | optional `replacement` |
| machine | `POST /claims` | all its loaded `tools`, optional `max_parts`. The reply's `job` may be null |
| the job's machine, setter | `POST /jobs/:id/cuts` | `cuts`, each a `serial` and a `tool` |
| the job's machine, setter | `POST /jobs/:id/stop` | |
| the tool's machine, setter, inspector | `POST /tools/:id/checks` | a good check, with the number of `cuts` that the tool had made by then |
| inspector | `POST /tools/:id/checks/withdraw` | the number of `cuts` that were really seen, from 0 to the tool's `checked_cuts` |
| the tool's machine, any machine in whose job it has cut, setter, inspector | `POST /tools/:id/breakage` | |
| inspector | `POST /parts/:serial/release` | `tool`, optional `note` |
| inspector | `POST /parts/:serial/scrap` | optional `note` |
| inspector | `POST /parts/:serial/rework` | `operation` (counted from 1), `tool_types`, optional `note` |

Any account may `GET` these:

- `/orders`, `/orders/:id`, `/orders/:id/parts`, `/parts/:serial`, `/parts/:serial/history` and `/holds`
- `/tool-types`, `/tools`, `/tools/:id`, `/tools/:id/cuts` and `/tools/:id/checks`
- `/jobs` (those running), `/jobs/:id`, `/tool-changes` (those open), `/tool-changes/:id` and `/accounts`

A list has `items` and `next`, and takes `?from=NEXT&limit=100`. A refusal has an `error` code and a `message`. To retry a write safely, send an `Idempotency-Key` header. The admin knows each first password, so its owner should change it.

**A planner** can add parts to any order, to replace scrap or to make more. They wait for its first operation, and their serial numbers run on from its last part. An order shares one series of numbers with those split from it, and numbers in use are skipped: if A-00009 to A-00012 were split from A into B, the next part added to either is A-00013. A request that would take an order past 10,000 parts, scrapped ones included, gets 409 `too_many_parts`.

**A paused order** gets no new job, and no tool change opens for its sake. Its running jobs go on, and reports, holds, rework and adding parts work as usual. An order that's split from it starts paused, and is unpaused separately.

**A machine** cuts each part of its job with the tools in that part's `tools_left`, and reports every cut that it began, in the order that it made them, including one in which a tool broke. The job finishes with its last cut. Each report's reply marks held parts (`is_held`) and broken tools (`is_broken`): the machine should skip those, stop the job and claim again. If the reply's `status` is `stopped`, it should report what it has already cut, and claim again.

**A spare** may cut in place of the planned tool, so report the tool that really cut. Any registered tool of a type in the job's operation is accepted for any of the job's parts, wherever it's loaded, and even if the job has ended or the part no longer needs that type. Any other tool or part gets the whole report refused with 409 `not_planned`. Each copy counts once for a part in a job, and is worn by the order's minutes, even past its limit. The first cut of each type takes the planned tool out of `tools_left`, and gives it back its reserved minutes. Once the whole report is in, any running job for which a reported tool has too few minutes is stopped.

**A stopped part** keeps its cuts. Its `types_left` has the tool types that its current operation still needs, and its next job plans only those, for parts that all need the same. A cut that's reported after the stop still counts toward that job's operation, unless the part has had another job, a rework or a scrapping since. A part that an earlier release's stop returned needs its whole operation.

**An inspector** can send a waiting, held or finished part back to have cuts made again. **Enter the rework before the release.** The cut in which a tool broke counts like any other, so a part that's released first may be finished, or join a job without that cut. For the current operation, the types join `types_left`. For a finished one, the part goes back there for just those types, and then needs every later operation in full. No hold is lifted, and the history gains a `sent_back` entry. A wrong `operation` or `tool_types` gets 400, and after that come 409 `scrapped`, `job_running` and `not_reached`.

**A mistyped check** isn't put right by a lower one, which may just be late. An inspector withdraws it instead. The tool's earlier checks then vouch for no more than the withdrawal's `cuts`, and later ones count as usual. The withdrawal joins the tool's list of checks, with `is_withdrawal` true. If the tool has already broken, the parts of the withdrawn cuts are held at once, in the inspector's name, unless they're already held for that tool or have been released for it.

**Limits.** Minutes have two decimal places. An order has up to 10,000 parts and 50 operations of 50 tool types each. A series can pass five digits. Claims and splits compare serial numbers by their number, but `/orders/:id/parts` and `/holds` are in text order, so they list A-100000 before A-99999. A claim lists up to 500 tools and gets up to 500 parts, and a report has up to 1,000 cuts. A claim gets 409 `check_due` while one of its tools has 10,000 unchecked cuts. It looks at each group of waiting parts, which took up to 0.2 seconds for 10,000 groups.

The order of reports stands for the order of cuts, so a check of 3 `cuts` vouches for the first three that were reported for the tool. If they were reported out of order, a breakage can miss a part that was cut after the check, and hold one that was cut before it.

A breakage is saved whole or not at all. Its size depends on how many parts it holds, and not on the holds that they already have. Only a claim asks for a check, so a spare that no claim lists can pass 10,000 unchecked cuts. With the longest ids, its breakage is saved at 50,000 of them, but gets 413 at 100,000. A withdrawal can leave a tool with that many too. For a broken tool it's saved whole, and one that's too large (413 or 422) can be sent in steps of up to 50,000 cuts. Refusing a machine the breakage of a tool that it never used reads all the tool's cuts, which took 0.3 seconds for 400,000. A change of limit is saved whole too, and took 2.5 seconds to stop 200 jobs of 500 parts. If a job is from an earlier release, and its parts have had thousands of history entries since, a full report on it can get 422, and then has to be sent in smaller pieces. Parts and jobs stay in memory for good, at about 10 million parts to a GB, and most writes get 507 once it's full. Give the server 1 GB or more (`STET_MEMORY`), so that the largest breakage still fits then.

## What's proved, and what isn't

The proofs are about what was reported, and nothing can check that it's true. A cut means a reported cut, in the order of the reports. A second report of the same tool, part and job is taken for a repeat. A tool's machine is the one that last listed it or was given it by a setter.

"Accepted" assumes that the request fits in the server's time and memory. A huge breakage may not: see Limits, above.

### Proved for every route, and checked before each change is saved

- No job is planned with a broken tool, or beyond the minutes that a tool is allowed at that time. A tool's wear is never reduced. If a report takes a tool's used and reserved minutes past its limit, none stay reserved.
- No serial number is ever removed, and each is in exactly one order. Only a waiting part with no hold moves to another.
- No order grows past 10,000 parts. On an earlier release's data, this rests on the check.
- Only a waiting part with no hold joins a job, and never one of a paused order. Scrapping is final.
- Nothing of an order is edited but whether it's paused.
- Only an inspector enters a withdrawal, and it's in their name.
- Only an inspector lifts a hold, and the part's history then names the tool and the inspector. A part stays marked as held until its last hold is lifted.
- Only an inspector takes a part back to an earlier operation, with a `sent_back` entry in their name.
- Each change to a part or its holds adds to its history. The exception is the upgrade that moves an earlier release's holds, which loses none.
- No history entry, cut or check is ever edited or removed.

### Proved for every route, but not checked as the server runs

These are in src/valid/, and are proved for a store that began empty under this release. **They aren't proved for data from an earlier release,** or data that was changed by other means. Nor is what the next list says of reports, stops and the parts that a withdrawal holds.

- A part is held for a tool exactly when the tool has broken, made a cut in it that no standing check vouches for, and no release for that tool has followed that cut. A check stands for the cuts that it saw, up to the lowest `cuts` of any later withdrawal.
- A tool's list of cuts and the parts' histories have the same cuts, once each and in the same jobs. The tool's `cuts` and `checked_cuts` agree with them and with its checks and withdrawals.
- A tool's reserved minutes are the order's minutes for each part that it has yet to cut in its job, and nothing more.
- Each cut wears its tool by the minutes that the order gives for that operation and type of tool. Nothing else adds wear once a tool is registered.
- A part stops needing a type of tool only once that type has cut it, in a job for that operation. A cut that a rework calls for has to be in a job claimed after that rework. The cut in which a tool broke counts too.
- A part is finished only after its last operation, and a split doesn't change its operations.
- No running job's reserved minutes would take a tool past its limit. The job may still list a tool that has since broken.
- No job records the same tool's cut of a part twice.

### Proved for the function that does the work

- A report is accepted exactly when each of its cuts is of one of the job's parts, by a type in the job's operation, even if the job has ended. Each cut is then in its part's history.
- A report moves on only the parts that are in its job, or waiting where its stop left them.
- A new job gives each of its parts a tool of every type that it still needs, and of no other type.
- From the free minutes that it's given, sizing finds the most parts that can be finished, up to the number wanted, and shares them all among the copies. That a claim gives it every spare's full minutes and `max_parts`, and makes a job of that size, is only tested.
- A stop, a breakage, a release or a split leaves what each part needs as it was.
- Setting a type's minutes is always accepted. It stops the jobs that would take a tool of that type past the new limit, and no others.
- A check of an unbroken tool is accepted, for any number of the cuts that it has made. One that leaves the number out is refused, and none vouches for more cuts than it gives.
- A breakage of an unbroken tool is accepted. It holds the parts of the unchecked cuts, and changes no other hold.
- A withdrawal is accepted exactly when its tool exists and its `cuts` is at most `checked_cuts`, which becomes that number. It lifts no hold. If the tool has broken, it holds the parts of the withdrawn cuts, but for those that have been released for that tool, and it holds no others.
- A machine is permitted a breakage exactly when the tool is in it, or has cut in one of its jobs. That the route asks for this permission is only tested.
- Pausing or unpausing an order that exists is accepted, and changes nothing else. An order that's split from a paused one starts paused.
- A release of a hold on a part that isn't scrapped is accepted, and lifts just that hold.
- A rework is accepted exactly when it names some types, once each, of an operation that the part has reached, and the part is neither scrapped nor in a job. The part then needs just what "An inspector" says above, and no hold, cut or other part changes. A refusal changes nothing.
- A split is accepted if the new id is free, enough parts are waiting and the order would keep one. It moves just the number asked for: the waiting parts with the highest numbers. Reading the number from a serial number is only tested.
- Adding parts is accepted exactly when the order exists and has room for them. It then grows by exactly the number asked for. Each new part waits for the whole first operation, and has one entry in its history, `entered`. No job, tool, hold or other part changes, and a refusal changes nothing.

### Checked on every call

The proofs trust the store's library, and rest on these checks. If one fails, the request fails and saves nothing.

- A new serial number, job id or place in a history is unused, and an order has a part to number on from.
- A part is ready as it joins a job.
- A tool isn't reserved twice, reserved minutes belong to a running job, and minutes stay in range.

### Only tested

- **Requests and replies:** that routes pass on what was sent and reply with what's stored, including that `/holds` lists every held part that isn't scrapped. Also the order of `types_left`, and which refusal a rework gets.
- **Roles:** who may do what, apart from the rules above on inspectors and on a machine's breakages.
- **Claims:** which group and tools a claim picks, that it takes the lowest numbers, that it gets a job when it could, that it opens no tool change for a paused order, and that a part gets no more than one tool of each type.
- **Reports:** that a job finishes with its last cut, that a spare's cut takes the planned tool's place, that a late cut counts whenever it should, and that a report stops no job that its tools could finish.
- **Upgrades:** that a start finds all of an earlier release's holds, and what the parts of that release's jobs need.
- **The rest:** which serial numbers added parts get, tool changes, how long a report takes, how much a breakage writes, and surviving crashes and simultaneous requests.

src/model.tests compares the jobs, holds, histories, tool changes and refusals of random shifts with a plain model. src/serials.tests draws serial numbers of up to seven digits for claims and splits. test/run.stet runs the built server at the largest orders, additions, jobs and reports, and withdraws a check of 10,000 cuts. The scripts test/upgrade_from_*.stet start it on earlier releases' data, and slow/holds.stet gives 9,500 parts 110 holds each.
