# Reviews

## 2027-01-06, at 6df6ce6

**No bug found.** All of this was tried on the built server:
- **Addresses:** 32 odd ones (NUL, `+`, `%`, accents, 300 emoji, one that begins another), each looked up and paged by staff, three owners and the administrator. Malformed queries and bodies, and cursors that were damaged or from another list.
- **Lists:** 500 walks through every `show`, with and without an address, against a separate model, with citations, steps and kills between pages. Overdue lists were also paged while their cases were extended.
- **Callers:** strangers, other owners, a revoked token, repeated and reused idempotency keys, and 100 races among extensions, a verification, an appeal and a withdrawal.
- **Data:** a kill while busy lost nothing that was acknowledged, and nor did full memory. A second server on the same folder was refused. With each file cut short, emptied, altered or removed, the server kept every case or refused to start, but for a journal cut in half after a kill, where it logged what it dropped.
- **Size:** a case with 3,650 extensions, pages of the longest texts, and 100,000 extended cases at one address. A page of those took under 0.3 s, and a building beside them under 1 ms.
- **Dates:** 13 values of `TIME_ZONE`, and restarts in another zone.

### For the owner to decide
README.md or NOTES.md allows each of these, so none is counted as a bug. Each was seen, and could hurt someone.
1. **An owner's count isn't the building's.** With one case each for Olga and Otto at `9 Oak Ave`, Sue gets 2 and they each get 1. The ticket asks for how many times the address was cited, but that would tell an owner of another's cases.
2. **A building's record can split with nothing to see.** `12 Ash Rd` gets 0 if it was cited with a pasted direction mark (U+200E) or a soft hyphen. So does `3 Café St` if it was cited with the other encoding of `é`. A zero-width space counts as a space, so one between the digits of `12 Ash Rd` files the case under `1 2 Ash Rd`. An address that's only U+200E is accepted. No address can be corrected afterwards.
3. **Full memory can cost an owner their appeal.** At `STET_MEMORY=64M`, once citations got 507, so did all of 20 appeals of 2,000 characters, while `/healthz` said `ok`. The last day to appeal doesn't move, and nobody can admit a late appeal.
4. **A case can be left with nobody who may close it.** Once all four staff had extended one, each got `not_independent` on verifying it, and both supervisors did on withdrawing it. Its appeal could be denied, but not granted. Nothing warns the last independent person before they extend.
5. **Independence rests on the administrator.** Given a second account, Sue verified a case that she had extended. The administrator also read a case, by issuing an inspector's token.
6. **Editing a severity can shorten the time to appeal.** A `PUT` that left out `appeal_days` changed it from 60 to 30, for cases cited from then on.
7. **A case can't follow a sale.** Any other owner gets 404 on uploading a repair, and no route changes a case's owner.
8. **A change of zone can date a certificate before its citation.** A case cited on 2027-01-07 in `Pacific/Kiritimati` was certified on 2027-01-06 after a restart in `Pacific/Pago_Pago`.

## 2027-01-06, at ba23cbb

**One bug, of speed and only in a very large office.** No wrong answer was found. This review looked where the first didn't.

### The bug: extensions make the rest of a list take minutes to page through
- **Input:** cite 100,000 cases, the size that README.md plans for, each at its own address. Ivy reads the first page of `GET /cases?show=open`. Sue extends every case by 7 days, as an office might after a storm. Ivy then follows `next` to the end, at the default `limit`.
- **The right answer:** the remaining cases in a few seconds. NOTES.md allows extensions during paging, and the same list, begun afresh after them, takes 2.3 s.
- **What it did:** it gave the right cases in the right order, but took **368 s**.
- **One person can cause it too,** by extending each page's cases before reading the next. Reading the pages then took 1.5 s in all for 10,000 cases, 12 s for 30,000 and 111 s for 100,000. Without the extensions, it took 0.2 s, 0.7 s and 2.3 s.
- A single page takes only about 0.2 s, so this hurts a script that reads a whole list, and hardly a person.

### What else was tried, on the built server
- **Upgrades:** five earlier releases were built, back to the first. Random work that each had saved was opened by today's, after a stop and after a kill, and was also carried through all of them in turn. Cases, histories, certificates, lists and a retry's reply were right. So was going back one release, and opening data that had filled its memory. The release before appeals refused data with one, and did it no harm.
- **The clock,** shifted for the server alone: citing, appealing and falling overdue around midnight and changes of daylight saving in four zones, on a leap day, and in 2038 and 2100. Paging after the clock went back ten years, and a retry just inside and outside its day.
- **People:** odd ids, an id that begins another, 16 callers adding one person or replacing one token, pages of 462 people, near misses of tokens, a new `ADMIN_TOKEN`, and a retry after a promotion. The tokens weren't in the log or the data, and the addresses and accounts that were searched for weren't in the log.
- **Input:** history cursors from another case or list, odd numbers for days and repairs, names and cursors of 20,000 characters or more, and history pages of the longest escaped texts.
- **Storage:** writes that hit a limit on file size got 507, lost nothing, and worked again once it was lifted. The data folder was reached through a link, and was moved, replaced and removed while in use. README.md's figures for memory, and its steps for when that runs out, held.

### For the owner to decide
These add to the eight above. Each was seen, but takes a mistake or an action by whoever runs the machine, so none is counted as a bug.

9. **A wrong clock goes on record for good.** Restarted with its clock in 1970, on data from 2027, the server dated a citation 1970-01-02, with 1970-02-01 as its deadline and last day to appeal. One cited while the clock said 2037 got a certificate dated 2027 once that was put right.
10. **Copying a backup over a running server's files can go unnoticed.** In six of eight tries, citations still got 201, and the next start was refused because the journal was damaged. In the other two they got 503. README.md says to back up, but not how to do that or to restore.
11. **Restoring a copy of the data brings revoked tokens back.** Sue's token got 401 once it was revoked, and listed cases again after an earlier copy was put back. Tokens never expire, and README.md doesn't say to revoke them again.
12. **`/healthz` says `ok` when nothing can be saved.** It did with the data folder removed, while citations got 503, and at the limit on file size, while they got 507. README.md warns of this only for memory.
