# Notes

## Open questions about the spec
- **Can a case follow a sale?** The spec doesn't say so, so a case keeps its owner.

## Rules that must always hold
1. My deadline is the one that the office's table gave on the day I was cited, plus the extensions I was granted.
2. No series of extensions carries a case past its cap.
3. A certificate issues only when a repair is verified by an inspector or a supervisor who granted none of that case's extensions.
4. Nothing that an owner does closes a case or moves its deadline.
5. No other owner can see or change my cases, or tell that they exist.
6. What the office has put on record stays there: no case, extension, repair, appeal or certificate is lost or rewritten.
7. A case's history has each step once, in order, and says truly what was done, by whom and when.
8. A certificate, like every other reply about a case, says what's on record.
9. Citations and certificates are dated, and cases fall overdue, by the time zone that the office named, and never by a guess.
10. A list has every case that it's for and that its reader may see, once, and no other.
11. A start that's refused for its settings leaves the office's data just as it was.
12. A case ends without a certificate only when a supervisor who neither cited nor extended it withdraws it, and then it never changes.
13. My appeal stays pending until I retract it or a supervisor who didn't cite me decides it, and no case closes with one pending.
14. Two ways of typing an address that differ only in invisible characters, the encoding of accents, spacing and the capitals A to Z get the same cases and the same number.
15. A case always shows its address just as it was cited.
16. A severity's appeal days change only when the administrator sends a new number, or deletes the severity.
17. No new certificate is dated before its citation, and those on record stay as they are.

## Other rules
- The port is taken before the data is opened, so a caller who connects while it loads waits. If the port can't be had, the start fails without touching the data.
- The administrator keeps the table of severities and the tokens, and is trusted. Their own token can't see or change a case, but they can issue anyone's. Supervisors keep neither.
- One account is one person, and it's the administrator's job to keep it so.
- The cap is on the total days that a case's extensions add. A case keeps the days, the cap and the appeal days that it was cited with, whatever happens to the table.
- Days are calendar days, weekends and holidays included. A case is overdue from the day after its deadline until it's certified or withdrawn, even while it awaits reinspection or an appeal is pending.
- An extension counts from the current deadline, even one that has passed. One that would pass the cap is refused whole.
- A case can be extended while its repair awaits reinspection, and that bars the extender from verifying it too.
- Independence has no override. If all the staff have extended a case, it waits for someone new, and so does a denial or a withdrawal that every supervisor is barred from. What someone did as an inspector still counts once they're a supervisor. The last independent person may still extend a case.
- Someone who extended a case may still reject its repair. The inspector who cited it may verify it.
- One repair awaits reinspection at a time. A rejection reopens the case on the same deadline, and the owner may upload again.
- A late repair can still be uploaded and verified.
- An owner may appeal through the end of `appeal_by`, which extensions don't move. An appeal made in time may be decided or retracted on any later day.
- A case has one appeal at most, however that ended.
- Appealing, retracting and denying leave the status and the deadline alone. A pending appeal holds up verification, and no other step.
- A supervisor who extended a case may deny its appeal, but can't grant it, since that takes a withdrawal.
- A case that's open or awaiting reinspection can be withdrawn on any day. That grants a pending appeal, leaves any other as it was, and gives a waiting repair no verdict.
- A step on a closed case gets `already_withdrawn` or `already_certified`, before `not_independent` or any other 409. A verification gets `before_citation` only if nothing else refuses it.
- A withdrawn case is listed in `all` and `withdrawn` alone. One with a pending appeal is in `appealed` as well as its other lists.
- Severities and cases from before there were appeals have 30 appeal days, counted from `cited_on`, and no appeal.
- Supervisors don't cite.
- An owner sees all of their case's history, with the ids of the staff who acted. Another owner's case gets 404.
- A case that's extended while someone pages through a list keeps its place until they reach the end, and is shown with its new deadline. One that joins or leaves the list meanwhile may or may not be shown.
- Reading a list while its cases are extended takes at most a few times as long as reading it afresh.
- `citations_at_address` counts the cases at that address that the reader may see, but for withdrawn ones, as of each request. The administrator sees no case, and so gets 0.
- Looking up one building doesn't slow down as the office cites or extends others.
- A `from` that can't be read, or that's from another list, gets the first page. Each address has its own lists, however it's typed. A page of long items can end before its `limit`, so only a null `next` ends a list.
- People are never removed, so an id is never reused. Someone who leaves has their token revoked. A token doesn't expire.
- A role can change between inspector and supervisor, but not to or from owner.
- A severity's days, its cap and its appeal days are each from 0 to 3,650. Its name, like a person's id, is up to 64 lower-case letters, digits, `-` or `_`.
- A name has up to 200 characters, an address 300, and a description, reason, account, findings or grounds 10,000. None may be empty or all white space. One made only of invisible characters that aren't white space is accepted, as a lone full stop would be.
- White space there is Unicode's spaces, tabs and line breaks, and the zero-width U+200B to U+200D, U+2060 and U+FEFF. An address is refused or accepted as it's sent, before it's compared with any other.
- Addresses that are accepted, but have nothing besides invisible characters and white space, are all one building.
