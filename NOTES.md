# Notes

## Open questions

None.

## Rules that must always hold

1. No job is planned to take a tool beyond its allowed minutes, or to use a broken tool. After any report or change of limit, no running job counts on more minutes than the tools concerned have left. A part's minutes are those that its order gives.
2. A broken tool's parts are held for exactly the cuts that no standing check vouches for, whether or not it was the planned copy. Nothing hides an earlier cut from a breakage, and only an inspector's release lifts a hold.
3. Splitting an order, among jobs or into a new order, never loses or repeats a serial number.
4. A part never joins a job while it's held or its order is paused, or once it's scrapped.
5. A serial number's history names every tool that cut it, once for each job, and is never rewritten. A cut of a job's part by any registered tool of a type in the job's operation is never refused, however late it's reported.
6. A job plans exactly the cuts that its parts still need.
7. A part finishes an operation only once each of its types has cut it for that operation. Every cut that a rework calls for is made in a job claimed after that rework.
8. An order grows by exactly the number of parts asked for, or not at all, and never past 10,000, scrapped ones included. That changes no job, tool or hold.
9. A machine is never forbidden to report the breakage of a tool that cut in its job.

## Other rules

- One part's cut is never planned across two copies of a tool. The most worn copy is used first.
- A job takes its parts from one group: the waiting parts with the same order, operation and `types_left`, lowest serial numbers first. Of the groups that a machine can do, it gets the earliest due date, then the lowest order id, the latest operation, the fewest types left and the lowest serial number.
- A machine that has no copy of a type that a group needs isn't offered that group, and gets no tool change for it.
- A tool change opens when a loaded tool is broken, or for each loaded copy of a type that couldn't cut one more part of the claimed job's group, or of a more urgent one. It stays open until a setter closes it, which they can't while the job still needs the tool.
- A worn tool isn't changed while its spare can do the work.
- A machine is trusted about which tools it has, so it can take any unreserved tool by listing it.
- A tool that's taken out keeps its wear, and may be loaded again. A reground tool needs a new id.
- Only a cut or a rework changes the types that a part needs. A part that an earlier release's stop returned needs its whole operation, whatever that job reports later.
- A cut by a type that the part no longer needs is traced, wears its tool and can hold the part, but moves nothing on.
- A cut that's reported after its job was stopped counts toward that job's operation, if that stop returned the part and it has had no other job, rework or scrapping since. Any other late cut is traced and wears its tool, but moves nothing on.
- A job that a report leaves short of minutes is stopped in the name of whoever sent the report.
- A job that an earlier release left running past a lowered limit is stopped when that limit is set again, or when a report names the tool, even as a repeat.
- A breakage doesn't stop the job. A cut that's reported for the tool afterward holds its part at once.
- A check of a broken tool gets 409 `tool_broken`, whether or not it gives `cuts`.
- A lower check lowers nothing. After an inspector's withdrawal, the tool's earlier checks vouch for no more than its `cuts`, and later ones count as usual, even if one only repeats a withdrawn check.
- A withdrawal that changes nothing is still listed, and one for a broken tool opens no tool change.
- A tool that was never checked has all its parts held, including finished ones. A scrapped part gets the hold in its history, but isn't sent to inspectors.
- A rework adds its types to those that the current operation needs, or takes the part back to a finished operation for just those types. Every later operation is then needed in full.
- A part can't be scrapped or sent back while it's in a job. It leaves the job with its own last cut, even if the job runs on.
- A claim opens no tool change for a paused order's sake. Pausing closes none that's already open, and adds nothing to a part's history.
- A scrapped part stays in its order, and isn't replaced unless a planner adds a part.
- A split takes the highest serial numbers that are waiting, and has to leave a part in the order.
- Added parts skip the numbers that are in use, in the order or in any that shares its series through a split.
- An order can be paused but not canceled, and its product, due date and operations can't be edited. Ids are case-sensitive, but two accounts' names can't differ only in case.
- An account has one role for good, and disabling it is final.
