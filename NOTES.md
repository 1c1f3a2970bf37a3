# Notes

## Rules that must always hold

1. No job is planned to take a tool beyond its allowed minutes, or to use a broken tool. After any report or change of limit, no running job counts on more minutes than the tools concerned have left. A part's minutes are those that its order gives.
2. A broken tool's parts are held for exactly the cuts that no standing check vouches for, whether or not it was the planned copy. Nothing hides an earlier cut from a breakage, and only an inspector's release lifts a hold.
3. Splitting an order, among jobs or into a new order, never loses or repeats a serial number.
4. A part never joins a job while it's held or its order is paused, or once it's scrapped.
5. A serial number's history names every tool that cut it, once for each job, and is never rewritten. A cut of a job's part by any registered tool of a type in the job's operation is never refused, however late it's reported.
6. A job plans exactly the cuts that its parts still need.
7. A part finishes an operation only once each of its types has cut it for that operation. Every cut that a rework calls for is made in a job claimed after that rework.
8. An order grows by exactly the number of parts asked for, or not at all, and never past 10,000, scrapped ones included. That changes no job, tool or hold.
9. A machine is never forbidden to report the breakage of a tool that cut in its job.

## Other rules

### Claims

- A job takes its parts from one group: the waiting parts with the same order, operation and `types_left`, lowest serial numbers first. Of the groups that a machine can do, it gets the earliest due date, then the lowest order id, the latest operation, the fewest types left and the lowest serial number.
- One part's cut is never planned across two copies of a tool. The most worn copy is used first.
- A machine that has no copy of a type that a group needs isn't offered that group. It gets no tool change for that group, or for a paused order.
- A tool is in the machine that last listed it or was given it by a setter. A machine can take any tool that has no minutes reserved.

### Tool changes

- A tool change opens when a loaded tool is broken, or for each loaded copy of a type that couldn't cut one more part of the claimed job's group, or of a more urgent one. So a worn tool isn't changed while its spare can do the work.
- Only a setter's closing ends a change, and it's refused while the job still needs the tool.
- A tool that's taken out keeps its wear, and may be loaded again. A reground tool needs a new id.

### Reports

- A report that names a part outside the job, or a tool that isn't of a type in its operation, is refused whole with 409 `not_planned`.
- Each copy that cuts a part is worn by the order's minutes, wherever it's loaded, and even past its limit. The first cut of each type takes the planned tool out of `tools_left`, and gives it back its reserved minutes.
- Only a cut or a rework changes the types that a part needs. A cut that's reported after its job was stopped counts toward that job's operation, if that stop returned the part and it has had no other job, rework or scrapping since. Any other late cut, or one by a type that the part no longer needs, is traced, wears its tool and can hold the part, but moves nothing on.
- A job that's left short of minutes is stopped once the whole report is in. A stop by a report or a new limit is in the name of whoever sent that.

### Checks and breakages

- A check or a withdrawal without `cuts` gets 400. Any check of a broken tool gets 409 `tool_broken`, whether or not it gives `cuts`.
- Checks after a withdrawal count as usual, even if one only repeats a withdrawn check.
- Every withdrawal is listed among the tool's checks, with `is_withdrawal` true, even if it changes nothing. Its holds are in the inspector's name, and it opens no tool change.
- A breakage doesn't stop the job. A cut that's reported for the tool afterward holds its part at once.
- A tool that was never checked has all its parts held, including finished ones. A part has one hold for each such tool, and is held until the last is lifted. A scrapped part gets the hold in its history, but isn't sent to inspectors.

### Rework and scrap

- A waiting, held or finished part can be sent back, and its history gains a `sent_back` entry. A rework adds its types to those that the current operation needs, or takes the part back to a finished operation for just those types. Every later operation is then needed in full.
- A rework with a wrong `operation` or `tool_types` gets 400, and after that come 409 `scrapped`, `job_running` and `not_reached`.
- A part can't be scrapped or sent back while it's in a job. It leaves the job with its own last cut, even if the job runs on.
- A scrapped part stays in its order, and isn't replaced unless a planner adds a part.

### Orders

- A split has to leave a part in the order. The parts that it moves keep their operations and their progress.
- Parts can be added to any order, and wait for its first operation. An order shares one series of serial numbers with those split from it, and added parts run on from its end: if A-00009 to A-00012 were split from A into B, the next part added to either is A-00013.
- A pause affects only claims, so the order's running jobs go on, and it isn't in any part's history. Pausing or unpausing twice is accepted. An order that's split from a paused one starts paused, and is unpaused separately.
- Ids are case-sensitive, but two accounts' names can't differ only in case.
