# Notes

## Open questions

- **What is "splitting an order"?** It could be dividing an order among jobs, or a planner moving some of it to a new order. Both are built, and rule 3 covers both.
- **What if a cut is reported after a check that it came before?** The service goes by the order of the reports, so that part counts as unchecked and a breakage holds it. A machine should report its cuts before a check.
- **What if a machine cuts with a tool that wasn't planned, or reports a cut after its job was stopped?** The report is refused, so that cut is in no history. A machine must not switch to a spare by itself, and a setter who stops a dead machine's job must first report what it cut.
- **Can a suspect part be reworked?** Not here: an inspector releases it or scraps it.

## Rules that must always hold

1. No job is planned to take a tool beyond its allowed minutes, or to use a broken tool.
2. A breakage holds exactly the parts that the tool cut since its last good check.
3. Splitting an order never loses or repeats a serial number.
4. A held part gets no new job until an inspector releases it, and a scrapped part never does.
5. A serial number's history names every tool that cut it, and is never rewritten.
