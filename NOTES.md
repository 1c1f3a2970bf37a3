# Notes

## Open questions

- **Should a spare that no claim lists be made to have a check?** The quota of 10,000 unchecked cuts refuses claims, and a cut is never refused, so such a tool has no quota. Between 50,000 and 100,000 unchecked cuts, its breakage becomes too large to save, and gets 413.

## Rules that must always hold

1. No job is planned to take a tool beyond its allowed minutes, or to use a broken tool. A part's minutes are those that its order gives.
2. A breakage holds exactly the parts that the tool cut since its last good check, whether or not it was the planned copy.
3. Splitting an order, among jobs or into a new order, never loses or repeats a serial number.
4. A held part gets no new job until an inspector releases it, and a scrapped part never does.
5. A serial number's history names every tool that cut it, once for each job, and is never rewritten. A cut of a job's part by any registered tool of a type that the job needs is never refused, however late it's reported. A part finishes an operation only once a tool of each type has cut it.
6. After any report or change of limit, no running job counts on more minutes than the tools concerned have left.

## Other rules

- One part's cut is never planned across two copies of a tool. The most worn copy is used first.
- A machine gets the order with the earliest due date that it can do, then the lowest order id, then the latest operation, with the lowest serial numbers first.
- A machine that has no copy of a needed type isn't offered that operation, and gets no tool change for it.
- A tool change opens when a loaded tool is broken, or for each loaded copy of a type that couldn't cut one more of the waiting parts, after the claimed job or for a more urgent one. It stays open until a setter closes it, which they can't while the job still needs the tool.
- A worn tool isn't changed while its spare can do the work.
- A machine is trusted about which tools it has, so it can take any unreserved tool by listing it.
- A tool that's taken out keeps its wear, and may be loaded again. A reground tool needs a new id.
- A part whose job stops partway has the whole operation planned again. Its history keeps the earlier cuts.
- A cut that's reported after its job was stopped is traced and wears its tool, but doesn't move its part on, even if all the part's cuts turn up.
- A job that a report leaves short of minutes is stopped in the name of whoever sent the report.
- A job that an earlier release left running past a lowered limit is stopped when that limit is set again, or when a report names the tool, even as a repeat.
- A breakage doesn't stop the job. A cut that's reported for the tool afterward holds its part at once.
- A check of a broken tool gets 409 `tool_broken`, whether or not it gives `cuts`.
- A tool that was never checked has all its parts held, including finished ones. A scrapped part gets the hold in its history, but isn't sent to inspectors.
- There's no rework: an inspector releases a suspect part or scraps it.
- A part can't be scrapped while it's in a job, and isn't replaced when it is scrapped.
- A split takes the highest serial numbers that are waiting, and has to leave a part in the order.
- An order can't be edited or canceled. Ids are case-sensitive, but two accounts' names can't differ only in case.
- An account has one role for good, and disabling it is final.
