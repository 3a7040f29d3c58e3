# Reviews

## 2027-01-06, at 6df6ce6

**No bug found.** All of this was tried on the built server:
- **Addresses:** 32 odd ones (NUL, `+`, `%`, accents, 300 emoji, one that begins another), each looked up and paged by staff, three owners and the administrator. Malformed queries and bodies, and cursors that were damaged or from another list.
- **Lists:** 500 walks through every `show`, with and without an address, against a separate model, with citations, steps and kills between pages. Overdue lists were also paged while their cases were extended.
- **Callers:** strangers, other owners, a revoked token, repeated and reused idempotency keys, and 100 races among extensions, a verification, an appeal and a withdrawal.
- **Data:** a kill while busy lost nothing that was acknowledged, and nor did full memory. A second server on the same folder was refused. With each file cut short, emptied, altered or removed, the server kept every case or refused to start, but for a journal cut in half after a kill, where it logged what it dropped.
- **Size:** a case with 3,650 extensions, pages of the longest texts, and 100,000 extended cases at one address. A page of those took under 0.3 s, and a building beside them under 1 ms.
- **Dates:** 13 values of `TIME_ZONE`, and restarts in another zone.

### For the owner to decide
README.md or NOTES.md allows each of these, so none is counted as a bug. Each was seen, and could hurt someone.
1. **An owner's count isn't the building's.** With one case each for Olga and Otto at `9 Oak Ave`, Sue gets 2 and they each get 1. The ticket asks for how many times the address was cited, but that would tell an owner of another's cases.
2. **A building's record can split with nothing to see.** `12 Ash Rd` gets 0 if it was cited with a pasted direction mark (U+200E) or a soft hyphen. So does `3 Café St` if it was cited with the other encoding of `é`. A zero-width space counts as a space, so one between the digits of `12 Ash Rd` files the case under `1 2 Ash Rd`. An address that's only U+200E is accepted. No address can be corrected afterwards.
3. **Full memory can cost an owner their appeal.** At `STET_MEMORY=64M`, once citations got 507, so did all of 20 appeals of 2,000 characters, while `/healthz` said `ok`. The last day to appeal doesn't move, and nobody can admit a late appeal.
4. **A case can be left with nobody who may close it.** Once all four staff had extended one, each got `not_independent` on verifying it, and both supervisors did on withdrawing it. Its appeal could be denied, but not granted. Nothing warns the last independent person before they extend.
5. **Independence rests on the administrator.** Given a second account, Sue verified a case that she had extended. The administrator also read a case, by issuing an inspector's token.
6. **Editing a severity can shorten the time to appeal.** A `PUT` that left out `appeal_days` changed it from 60 to 30, for cases cited from then on.
7. **A case can't follow a sale.** Any other owner gets 404 on uploading a repair, and no route changes a case's owner.
8. **A change of zone can date a certificate before its citation.** A case cited on 2027-01-07 in `Pacific/Kiritimati` was certified on 2027-01-06 after a restart in `Pacific/Pago_Pago`.
