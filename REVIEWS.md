# Reviews

## 2027-01-08, of 6769e64

**No bug found.** The gaps below are in README.md or NOTES.md, or follow from them, and are for the owner to decide.

### Tried on the built server

- 60 random shifts of 600 steps, with restarts and ids such as `A`, `a`, `A-` and `A-00001`. A separate model agreed on every job, hold, serial number, history and tool's minutes, and on which tool changes were open.
- Four machines and two planning clients at once, retrying by `Idempotency-Key` through 31 restarts, most of them kills. None of 68,257 added parts or 75,200 cuts was lost or repeated, and the holds were exact.
- Strangers, wrong roles, a disabled account, reused keys, and odd numbers, dates, names and page cursors.
- A second server on the same data, data through a link, and each file halved or removed. The server either refused to start, or had every part and cut.
- A breakage of 10,000 parts that were in the widest jobs (1.1 s), claims among 60,000 orders (under 1 s), and 30,000 checks of one tool. With 1 GB filled by 9 million parts, a 10,000-part breakage was still saved, and a restart took 31 s.

### For the owner to decide

Each was seen, and the worst come first. In 1 to 5, a suspect part isn't held, and nothing warns of it. D1 is in cell-1, and has a job for A-00001 to A-00003.

1. **A mistyped check can't be corrected.** D1 cuts all three. An inspector enters a check with `cuts` 3, having seen only 1, and then enters one with `cuts` 1. Both get 200, but the higher stands, so D1's breakage holds nothing. Should a check be able to be withdrawn?
2. **A machine's check without `cuts` vouches for whatever has been reported when it arrives.** D1 cuts A-00001, and cell-1 sends a check of `{}`. It reports the other two, and the same check is sent again without a key. The breakage holds nothing. Should machines have to give `cuts` too?
3. **A second pass in one job is taken for a repeated report.** D1 cuts A-00001, is checked, cuts A-00001 again and breaks. The second report gets 200, but adds no wear or history, and the part isn't held. Do your machines ever run a cut again after a check?
4. **Cuts that are reported out of order hold the wrong part.** D1 cuts A-00001, is checked, and cuts A-00002. The cuts are reported in reverse, and the check with `cuts` 1. The breakage holds A-00001, and not A-00002.
5. **Any machine can vouch for an idle tool by listing it.** D1 cuts all three. Another machine lists D1 in a claim, and sends a check of `{}`. Then cell-1's report of the breakage gets 403, and a setter's holds nothing.
6. **A machine can't report the breakage of a spare that it didn't list.** Its report of the spare's cut gets 200, but that of the breakage gets 403. Until a person enters it, the spare can be given new jobs.
7. **The cut in which a tool broke counts as made.** If that was the part's last cut, a release with no rework before it leaves the part `finished`. Should a release have to say that the cut is complete?
8. **A breakage can be too large to save.** A spare that no claim listed made 100,000 unchecked cuts, with 64-character ids. Its breakage got 413, and the tool stayed unbroken. It can't be sent in pieces.
9. **A lowered limit can strand an order without a word.** With 1 minute a part and the type's limit lowered to 0.5, claims get no job and no tool change opens. The order just shows its parts as waiting.
10. **Past 99,999, a split takes the wrong end** (open in NOTES.md). With A-99992 to A-100002 waiting, a split of 2 moved A-99998 and A-99999, and a claim took A-100000 ahead of A-99992. No part was lost or repeated.
11. **The widest claim's reply isn't repeated.** For 500 parts and 50 tools with 64-character ids, a retry with the same `Idempotency-Key` gets 409 `already_done`. The machine has to find its job in `/jobs`.

## 2027-01-08, of c9e3436

**No bug found.** This review looked where the one above didn't. The code is the same, so its eleven gaps stand.

### Tried on the built server

- **Upgrades.** 120 random shifts began on builds of earlier releases (81031be, b48a911 and f6fa971), and were upgraded partway, some through 491ed10. No upgrade changed an order, part, job, tool, hold or history. For 260 more steps, a separate model agreed on each job's parts, what each part needed, holds and minutes. That took in 891 new cuts and 7,119 repeats for the earlier releases' jobs.
- **An upgrade cut short, and going back.** Starts on 270,000 old holds were killed before they listened, and lost none. The three oldest builds refused today's data and left it usable. 491ed10 opens it, though README.md says that an earlier release refuses.
- **300 races** of a report, a check, a breakage, a stop, a claim, a rework, a split and a lowered limit, all on one order. Holds and serial numbers were exact, and no job was left beyond a limit.
- **No room.** With 256 MB full, orders got 507, but 500 reports, a new limit and a breakage were saved. With a cap on the size of files, writes got 507, at worst a breakage too, and a kill lost no cut that had been accepted. `/healthz` said `ok` in both.
- **Input and accounts.** Misspelled and doubled fields are refused, so a typo can't drop `cuts` or `used_minutes`. Also odd text in notes, 9,000-byte tool ids, logins in another case, logouts, new passwords, and a machine disabled during its job.
- **Size.** Claims among nearly 10,000 groups of an order with 50 operations of 50 types (under 0.1 s), and paging through the widest orders. With 64-character ids, a limit that stopped 200 jobs of 500 parts took 3.6 s of the 5 that a request has.

### For the owner to decide

Each was seen, and the worst come first. A drill is allowed 10 minutes, and a part takes 2.

12. **An admin can't be locked out.** A second admin, added by starting with a new `ADMIN_NAME`, gets 403 `outranked` for disabling the first. The first can still make an inspector's account, and release held parts with it. What should happen when an admin leaves, or their password is stolen?
13. **A job's parts can go to a second machine while the first is still cutting them.** cell-1 has A-00001 to A-00003, and the planner lowers the drill to 5 minutes, which stops that job. cell-1 isn't told until it next reports or asks. Meanwhile cell-2 claims A-00001 and A-00002. cell-1's cut of A-00001 is then traced, but cell-2's job still says to drill it, with no warning.
14. **A setter can be told to replace a tool that has cut nothing.** A claim with a new D1 gets 5 of 20 parts, which opens a change as `worn`. The job is stopped at once. The change stays open, and shows D1 as not in use, though it has all 10 minutes left. Should a stop withdraw it?
15. **A mistyped order can't be taken out of the queue.** With 0.2 minutes entered for 2, jobs are sized at ten times what the drill can finish. The order can't be edited or canceled, and a split has to leave a part. Short of cutting them, only scrapping each part takes it out.
16. **A breakage entered for the wrong tool can't be undone.** One request held 10,000 parts, and each needs its own release. Nor can a good check that was made before a real breakage be entered after it (409 `tool_broken`), so the parts that it saw stay held.
17. **A machine can lose the right to report on a tool that it has just used,** as in 5 and 6. Its breakage gets 403 once a setter closes that tool's change, or names the tool as another machine's replacement. And a machine that lists another's tool with 10,000 unchecked cuts is told to check it (409 `check_due`), but gets 403 when it does. A person has to enter these.
