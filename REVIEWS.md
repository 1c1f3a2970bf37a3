# Reviews

## 2027-01-08, of 6769e64

**No bug found.** The gaps below are in README.md or NOTES.md, or follow from them, and are for the owner to decide.

### Tried on the built server

- 60 random shifts of 600 steps, with restarts and ids such as `A`, `a`, `A-` and `A-00001`. A separate model agreed on every job, hold, serial number, history and tool's minutes, and on which tool changes were open.
- Four machines and two planning clients at once, retrying by `Idempotency-Key` through 31 restarts, most of them kills. None of 68,257 added parts or 75,200 cuts was lost or repeated, and the holds were exact.
- Strangers, wrong roles, a disabled account, reused keys, and odd numbers, dates, names and page cursors.
- A second server on the same data, data through a link, and each file halved or removed. The server either refused to start, or had every part and cut.
- A breakage of 10,000 parts that were in the widest jobs (1.1 s), claims among 60,000 orders (under 1 s), and 30,000 checks of one tool. With 1 GB filled by 9 million parts, a 10,000-part breakage was still saved, and a restart took 31 s.

### For the owner to decide

Each was seen, and the worst come first. In 1 to 5, a suspect part isn't held, and nothing warns of it. D1 is in cell-1, and has a job for A-00001 to A-00003.

1. **A mistyped check can't be corrected.** D1 cuts all three. An inspector enters a check with `cuts` 3, having seen only 1, and then enters one with `cuts` 1. Both get 200, but the higher stands, so D1's breakage holds nothing. Should a check be able to be withdrawn?
2. **A machine's check without `cuts` vouches for whatever has been reported when it arrives.** D1 cuts A-00001, and cell-1 sends a check of `{}`. It reports the other two, and the same check is sent again without a key. The breakage holds nothing. Should machines have to give `cuts` too?
3. **A second pass in one job is taken for a repeated report.** D1 cuts A-00001, is checked, cuts A-00001 again and breaks. The second report gets 200, but adds no wear or history, and the part isn't held. Do your machines ever run a cut again after a check?
4. **Cuts that are reported out of order hold the wrong part.** D1 cuts A-00001, is checked, and cuts A-00002. The cuts are reported in reverse, and the check with `cuts` 1. The breakage holds A-00001, and not A-00002.
5. **Any machine can vouch for an idle tool by listing it.** D1 cuts all three. Another machine lists D1 in a claim, and sends a check of `{}`. Then cell-1's report of the breakage gets 403, and a setter's holds nothing.
6. **A machine can't report the breakage of a spare that it didn't list.** Its report of the spare's cut gets 200, but that of the breakage gets 403. Until a person enters it, the spare can be given new jobs.
7. **The cut in which a tool broke counts as made.** If that was the part's last cut, a release with no rework before it leaves the part `finished`. Should a release have to say that the cut is complete?
8. **A breakage can be too large to save.** A spare that no claim listed made 100,000 unchecked cuts, with 64-character ids. Its breakage got 413, and the tool stayed unbroken. It can't be sent in pieces.
9. **A lowered limit can strand an order without a word.** With 1 minute a part and the type's limit lowered to 0.5, claims get no job and no tool change opens. The order just shows its parts as waiting.
10. **Past 99,999, a split takes the wrong end** (open in NOTES.md). With A-99992 to A-100002 waiting, a split of 2 moved A-99998 and A-99999, and a claim took A-100000 ahead of A-99992. No part was lost or repeated.
11. **The widest claim's reply isn't repeated.** For 500 parts and 50 tools with 64-character ids, a retry with the same `Idempotency-Key` gets 409 `already_done`. The machine has to find its job in `/jobs`.
