# Notes

## Rules that must always hold
1. My deadline is the one that the office's table gave on the day I was cited, plus the extensions I was granted.
2. No series of extensions carries a case past its cap.
3. A certificate issues only when a repair is verified by an inspector or a supervisor who granted none of that case's extensions, and no new one is dated before its citation.
4. A case ends without a certificate only when a supervisor who neither cited nor extended it withdraws it, and then it never changes.
5. My appeal stays pending until I retract it or a supervisor who didn't cite me decides it, and no case closes with one pending.
6. Nothing that an owner does closes a case or moves its deadline.
7. No other owner can see or change my cases, or tell that they exist.
8. What the office has put on record stays there: no case, extension, repair, appeal or certificate is lost or rewritten.
9. Every reply about a case, including its certificate, says what's on record, with the address just as it was cited. Its history has each step once, in order, and says truly what was done, by whom and when.
10. A list has every case that it's for and that its reader may see, once, and no other.
11. Two ways of typing an address that differ only in invisible characters, the encoding of accents, spacing and the capitals A to Z get the same cases and the same number.
12. Citations and certificates are dated, and cases fall overdue, by the time zone that the office named, and never by a guess.
13. A severity's appeal days change only when the administrator sends a new number, or deletes the severity.
14. A start that's refused for its settings leaves the office's data just as it was.

## Other rules
These are the ones that neither SPEC.md nor README.md gives.

### Cases
- **Days** are calendar days, weekends and holidays included. A case is overdue from the day after its deadline.
- **An extension** counts from the current deadline, even one that has passed, and can be granted while a repair awaits reinspection. The cap is on the total days that a case's extensions add, and one that would pass it is refused whole.
- **A repair** can be uploaded and verified however late it is, but only one awaits reinspection at a time. A rejection reopens the case on the same deadline, and the owner may upload again.
- **An appeal** that was made in time may be decided or retracted on any later day, but extensions don't move `appeal_by`. Appealing, retracting and denying leave the status and the deadline alone, and a pending appeal holds up no step but verification.
- **A withdrawal** can come on any day until the case is closed. It gives a waiting repair no verdict, and doesn't change an appeal that has ended.
- **Independence** has no override, so a step that everyone is barred from waits for someone new, and the last independent person may still extend a case. Every extension counts, even one granted after the upload, and so does what someone did in an earlier role. Someone who extended a case may still reject its repair or deny its appeal, and the inspector who cited it may verify it.
- **Refusals** have an order. A step on a closed case gets `already_withdrawn` or `already_certified`, before `not_independent` or any other 409. A verification gets `before_citation` only if nothing else refuses it.
- **A history** is shown whole to the case's owner, with the ids of the staff who acted.

### Lists
- A case that's extended while someone pages through a list keeps its place until they reach the end, and is shown with its new deadline. Reading on takes at most a few times as long as reading afresh. A case that joins or leaves the list meanwhile may or may not be shown.
- A `from` that can't be read, or that's from another list, gets the first page. Each address has its own lists, however it's typed.
- A page of long items can end before its `limit`.
- `citations_at_address` is counted afresh for each request. The administrator sees no case, and so gets 0.

### People
- People are never removed, so an id is never reused. A token doesn't expire, so someone who leaves has theirs revoked.
- A role can change between inspector and supervisor, but not to or from owner.

### Input
- A severity's days, its cap and its appeal days are each from 0 to 3,650. Its name, like a person's id, is up to 64 lower-case letters, digits, `-` or `_`.
- A name has up to 200 characters, an address 300, and a description, reason, account, findings or grounds 10,000. None may be empty or all white space, which here is Unicode's spaces, tabs and line breaks, and the zero-width U+200B to U+200D, U+2060 and U+FEFF.
- A text is refused or accepted as it's sent, so one made only of other invisible characters is accepted. Accepted addresses that have nothing besides invisible characters and white space are all one building.

### Starting
- The port is taken before the data is opened, so a caller who connects while it loads waits. If the port can't be had, the start fails without touching the data.
