# Notes

## Open questions about the spec
- **Can a mistaken citation be withdrawn, or a case follow a sale?** The spec has neither, so a case keeps its owner, and ends only in a certificate.

## Rules that must always hold
1. My deadline is the one that the office's table gave on the day I was cited, plus the extensions I was granted.
2. No series of extensions carries a case past its cap.
3. A certificate issues only when a repair is verified by an inspector or a supervisor who granted none of that case's extensions.
4. Uploading a repair never closes a case or moves its deadline.
5. No other owner can see or change my cases, or tell that they exist.
6. What the office has put on record stays there: no case, extension, repair or certificate is lost or rewritten.
7. A case's history has each step once, in order, and says truly what was done, by whom and when.
8. A certificate, like every other reply about a case, says what's on record.
9. Citations and certificates are dated, and cases fall overdue, by the time zone that the office named, and never by a guess.
10. A list has every case that it's for and that its reader may see, once, and no other.
11. A start that's refused for its settings leaves the office's data just as it was.

## Other rules
- The port is taken before the data is opened, so a caller who connects while it loads waits. If the port can't be had, the start fails without touching the data.
- The administrator keeps the table of severities and the tokens, and is trusted. Their own token can't see or change a case, but they can issue anyone's. Supervisors keep neither.
- One account is one person, and it's the administrator's job to keep it so.
- The cap is on the total days that a case's extensions add. A case keeps the days and the cap that it was cited with, whatever happens to the table.
- Days are calendar days, weekends and holidays included. A case is overdue from the day after its deadline until it's certified, even while it awaits reinspection.
- An extension counts from the current deadline, even one that has passed. One that would pass the cap is refused whole.
- A case can be extended while its repair awaits reinspection, and that bars the extender from verifying it too.
- Independence has no override. If all the staff have extended a case, it waits for someone new. The last independent person may still extend it.
- Someone who extended a case may still reject its repair. The inspector who cited it may verify it.
- One repair awaits reinspection at a time. A rejection reopens the case on the same deadline, and the owner may upload again.
- A late repair can still be uploaded and verified.
- Supervisors don't cite.
- An owner sees all of their case's history, with the ids of the staff who acted. Another owner's case gets 404.
- A case that's extended while someone pages through a list keeps its place until they reach the end, and is shown with its new deadline. One that joins or leaves the list meanwhile may or may not be shown.
- A `from` that can't be read, or that's from another list, gets the first page. A page of long items can end before its `limit`, so only a null `next` ends a list.
- People are never removed, so an id is never reused. Someone who leaves has their token revoked. A token doesn't expire.
- A role can change between inspector and supervisor, but not to or from owner.
- A severity's days and its cap are each from 0 to 3,650. Its name, like a person's id, is up to 64 lower-case letters, digits, `-` or `_`.
- A name has up to 200 characters, an address 300, and a description, reason, account or findings 10,000. None may be empty or all white space. One made only of invisible characters that aren't white space is accepted, as a lone full stop would be.
