# Violation Reinspection Tracker

This is an HTTP service with which a city's building office follows violations from citation to certificate.

An inspector cites a violation, which opens a case, and its severity sets the deadline for correcting it. The staff, who are the inspectors and supervisors, can extend that deadline up to the severity's cap. The owner uploads an account of the repair, and staff reject or verify it. A verification issues the certificate, and can't be made by anyone who extended the case.

An owner who thinks that a citation is wrong can appeal it once, within the severity's appeal days. The deadline keeps running, but no repair can be verified until they retract the appeal or a supervisor decides it. A supervisor who neither cited nor extended a case can withdraw it, which closes it without a certificate and grants any pending appeal.

A case keeps its owner, so it can't follow a sale. After a building is sold, the office withdraws the case and cites the buyer.

If you run or upgrade the service for an office, also read [Running it for an office](#running-it-for-an-office).

## From citation to certificate

You need Stet, curl and openssl. Build the service first.

    stet build

Then start it, with a new token for the administrator and the office's time zone. It keeps its data in the folder `data`, and prints a line that says `ready` once it's listening on port 8080. Its log goes to standard error, so you'll see that too.

    export ADMIN_TOKEN=$(openssl rand -hex 24)
    TIME_ZONE=America/New_York tmp/main &
    service=$!

Run the rest in the same shell. `call` sends a request with someone's token, and `field` picks one text out of the reply. Each line that begins with `#` shows what comes back, though your ids and dates will differ.

    call() { curl -s -H "Authorization: Bearer $1" -H 'Content-Type: application/json' -X "$2" "127.0.0.1:${PORT:-8080}$3" -d "${4-}"; echo; }
    field() { sed "s/.*\"$1\":\"\([^\"]*\)\".*/\1/"; }

A new service has no severities and no people. The administrator enters both, with a token that can't see or change a case. The reply for each person has their own token, which is never shown again.

    call $ADMIN_TOKEN PUT /severities/hazardous '{"correction_days":30,"extension_cap_days":20}'
    # {"name":"hazardous","correction_days":30,"extension_cap_days":20,"appeal_days":30}
    ian=$(call $ADMIN_TOKEN POST /people '{"id":"ian","name":"Ian Cole","role":"inspector"}' | field token)
    sue=$(call $ADMIN_TOKEN POST /people '{"id":"sue","name":"Sue Park","role":"supervisor"}' | field token)
    olga=$(call $ADMIN_TOKEN POST /people '{"id":"olga","name":"Olga Diaz","role":"owner"}' | field token)

Ian cites Olga's building. She can then read her case, which gives her 30 days.

    id=$(call $ian POST /cases '{"owner_id":"olga","address":"1 Elm St","description":"Loose fire escape","severity":"hazardous"}' | field id)
    call $olga GET /cases/$id
    # {"id":"066472b40b0f684737578676e3946621","owner_id":"olga","address":"1 Elm St","description":"Loose fire escape","severity":"hazardous","cited_by":"ian","cited_on":"2027-01-06","correction_days":30,"extensions":[],"extension_days_left":20,"deadline":"2027-02-05","latest_deadline":"2027-02-25","is_overdue":false,"days_overdue":0,"status":"open","repair_count":0,"appeal":"none","appeal_by":"2027-02-05"}

Sue grants ten more days, and Olga uploads her repair. The reply to every step is the case as it now stands.

    call $sue POST /cases/$id/extensions '{"days":10,"reason":"Parts are late"}' | field deadline
    # 2027-02-15
    call $olga POST /cases/$id/repairs '{"account":"Bolts replaced"}' | field status
    # awaiting_reinspection

Sue extended the case, so she can't verify its repair, even as a supervisor. Ian can, and that issues Olga's certificate.

    call $sue POST /cases/$id/repairs/1/verification '{"findings":"Sound"}'
    # {"error":"not_independent","message":"you extended this case, so someone else must verify"}
    call $ian POST /cases/$id/repairs/1/verification '{"findings":"Sound"}' | field status
    # certified
    call $olga GET /cases/$id/certificate
    # {"case_id":"066472b40b0f684737578676e3946621","owner_id":"olga","address":"1 Elm St","description":"Loose fire escape","severity":"hazardous","cited_on":"2027-01-06","repair":1,"verified_by":"ian","issued_on":"2027-01-06"}

When you're done, `kill "$service"` stops the service. Remove the folder `data` to begin again with no cases or people.

## Routes

Send your token as `Authorization: Bearer TOKEN`, and any body as JSON.

| Route | Who | The fields of its body, or what it shows |
|-|-|-|
| `POST /cases` | inspectors | `owner_id`, `address`, `description`, `severity` |
| `GET /cases` | staff see all, and owners their own | Earliest deadline first. `?show=` is `all`, `open`, `awaiting_reinspection`, `certified`, `withdrawn`, `appealed` (pending) or `overdue`. `?address=` keeps to one building, as below |
| `GET /cases/:id` | staff, its owner | Includes `status`, `deadline`, `is_overdue`, `days_overdue`, `extension_days_left`, `repair_count`, `appeal_by` and `appeal`, which is `none`, `pending`, `retracted`, `denied` or `granted` |
| `GET /cases/:id/history` | staff, its owner | Every step, with its reason, account, findings or grounds |
| `GET /cases/:id/certificate` | staff, its owner | 404 until a repair is verified |
| `POST /cases/:id/extensions` | staff | `days`, `reason` |
| `POST /cases/:id/repairs` | its owner | `account`. Repairs are numbered from 1, so this one is the reply's `repair_count` |
| `POST /cases/:id/repairs/:repair/rejection` | staff | `findings` |
| `POST /cases/:id/repairs/:repair/verification` | staff who didn't extend the case | `findings` |
| `POST /cases/:id/appeal` | its owner, through the end of `appeal_by` | `grounds` |
| `POST /cases/:id/appeal/retraction` | its owner | `reason` |
| `POST /cases/:id/appeal/denial` | a supervisor who didn't cite it | `reason` |
| `POST /cases/:id/withdrawal` | a supervisor who neither cited nor extended it | `reason` |
| `GET /severities` | anyone signed in | The office's table |
| `PUT`, `DELETE /severities/:name` | the administrator | `correction_days`, `extension_cap_days`, and `appeal_days`. If that's left out, the severity keeps its number, and one that isn't in the table gets 30 |
| `GET /me` | staff, owners | Who the token belongs to |
| `GET /people` | staff, the administrator | Everyone's id, name and role |
| `POST /people` | the administrator | `id`, `name`, `role`. The reply has the `token`, which isn't shown again |
| `PUT /people/:id/role` | the administrator | `role` |
| `POST`, `DELETE /people/:id/token` | the administrator | Replaces or revokes the token |
| `GET /healthz` | anyone | Whether the service is up, and not whether it can save |

**Cases, history and people come in pages** of 50, or of any `?limit=` up to 200. To get the next page, pass a reply's `next` as `?from=`. Only a null `next` ends a list.

**To retry a write safely,** send it with an `Idempotency-Key` header, and retry within a day. A token is never sent twice, so a retry of a write that issued one gets 409 `already_done`. A different request with the same key gets 409 `key_reused`.

**A refusal** looks like `{"error":"past_cap","message":"…"}`. Another owner's case gets 404, as if it didn't exist. A step can also be refused with 403 `not_allowed` or `not_independent`, or with 409 `past_cap`, `repair_pending`, `repair_not_pending`, `already_appealed`, `appeal_too_late`, `appeal_pending`, `appeal_not_pending`, `before_citation`, `already_certified` or `already_withdrawn`.

## Looking up a building

`GET /cases?address=1%20Elm%20St` lists only the cases at that address, with any `show`, and in the usual order and pages. Each case shows its address just as it was cited. An `address` that's empty, all white space or over 300 characters as sent gets 400.

**Only invisible characters, the encoding of accents, spacing and the capitals A to Z are ignored.** Two addresses are the same if they're equal after these steps:
1. Drop the characters that Unicode calls Default_Ignorable_Code_Point, such as direction marks, soft hyphens and zero-width spaces. So a zero-width space doesn't separate words.
2. Take the canonical decomposition (NFD), which makes `é` an `e` and an accent. So `É` matches `é`, but `e` doesn't.
3. Drop white space from both ends, make each other run of it one space, and treat A to Z as a to z. White space includes tabs, line breaks and no-break spaces.

**Nothing else is guessed.** `1 Elm St` isn't `1 Elm Street`, `1 Elm St.` or `1 Elm`, `Ø` isn't `ø`, and characters that only look alike, such as a Latin and a Cyrillic `E`, are different. A building that was cited under two such spellings has two separate records.

The reply also has `citations_at_address`, which counts the cases there that aren't withdrawn, whatever `show`, `from` and `limit` are. **An owner's count has only their own cases,** like their list, so it can be lower than the staff's.

A lookup's time grows with that building's cases, and not with the office's others. One with three cases took under 1 ms beside 100,000 others, and one with 100,000 of its own took about 0.2 s a page.

## What's proved, and what's only tested

### Proved for every route

These rules are proved for every route, including any that's added later, taking the server library's storage on trust. They go by the account that's signed in. It's only tested that a token signs in the right account, and that no other token acts as the administrator's. The administrator is trusted, since they can issue anyone's token or give one person two accounts, and it's their job to keep each person to one.

- Only an inspector cites. A case takes its days, its cap and its appeal days from the table as it stands, and keeps them and its owner.
- A stored deadline is the day of the citation, plus those days, plus the extensions. No series of extensions passes the cap.
- Only staff add an extension, in their own name, and none is ever removed.
- A certificate issues only when an uploaded repair is verified by an inspector or a supervisor who granted none of that case's extensions. A certified case never changes.
- A case ends without a certificate only when a supervisor who neither cited nor extended it withdraws it. A withdrawn case never changes.
- Only its owner appeals a case, once, and within its appeal days by the office's calendar.
- An appeal stays pending until its owner retracts it or a supervisor who didn't cite the case decides it, and how it ended never changes. No case closes with one pending, and one is only granted by withdrawing the case.
- Only its owner uploads a case's repair, and nothing that an owner does closes a case or moves its deadline.
- A citation or a certificate is dated the day that it's saved, by the office's calendar. That calendar's zone is the one that was read from `TIME_ZONE`, with no default. Looking up the zone by its name, and working out the date there, are only tested.
- No new certificate is dated before its citation. One that an earlier release issued stays as it is.
- No case is removed, each change to one adds exactly one entry to its history, and history is never rewritten.
- A history entry names the person who made the change, and its time. Its kind, days, deadline and repair number agree with what happened to the case.
- Only the administrator changes the table or the people.

The rules on changes are also checked as each change is saved. They don't look again at rows that were saved earlier.

### Proved in part

Under each subject, the first paragraph is proved of today's code, and the second says where that proof stops.

**Who may see a case.** Every route has to open a case or its history through one check, which is proved to admit just the staff and its owner.

It's only tested that each route has the real caller checked, and that none gives away what's in the lists' indexes, such as owners, addresses, statuses and deadlines. So a new route could leak a case and still pass the proofs.

**What other owners can tell.** It's proved that an owner who asks for another owner's case, history or certificate gets the same reply as if that case didn't exist. A step can't find it either, and it doesn't affect how their own cases and certificates are shown.

It's only tested that lists, their counts, the owner's own histories and the rest of a step give nothing away. Whether a reply's timing does is neither proved nor tested.

**What's saved.** It's proved that a citation saves the owner, address, description and severity that were sent. A step is saved on the case that was named, with the days, repair number and words that were sent.

Reading those from the request is only tested.

**Setting a severity.** It's proved that this saves the numbers that were sent, and changes no other. Appeal days that are left out stay as they were, or are 30 for a new severity.

It's only tested that a number that's left out is told from one that's sent, and that the administrator's other routes leave the table alone.

**Which steps are accepted.** It's proved that a case that's neither certified nor withdrawn accepts:
- every extension that fits
- an upload whenever it's open
- every rejection of its waiting repair
- every independent verification of that repair while no appeal is pending, from the day of the citation on
- a first appeal that's in time
- a retraction or an independent denial of a pending appeal
- every independent withdrawal

It's only tested that the routes pass every such request on to the case, with the right person and date. Which refusal a step gets is only tested too.

**What's shown.** It's proved that a case, a history entry or a certificate is shown as it's stored. A case's days left, latest deadline, last day to appeal and days overdue are right for the date that it's shown on.

It's only tested that a route shows the case that was asked for, on the office's date, and sends the right JSON.

**Lists.** The rules for which lists a case belongs in, and for whose cases a reader gets, are proved. A case belongs in `all` and in its own status's list. It also belongs in `appealed` if its appeal is pending, and in `overdue` if it's past its deadline and neither certified nor withdrawn. The staff's lists are for everyone's cases, and an owner's are for their own.

It's only tested that the lists follow those rules. That means filing a case in them, and reading them back in order, by the office's date, with none missing or repeated, even if cases change between pages.

**Addresses.** It's proved that the rule for comparing addresses is the three steps above, in that order, and nothing else. That takes the library's Unicode tables on trust.

It's only tested that a lookup uses that rule to find and count just the reader's cases at the address, so that two ways of typing it get the same reply.

### Only tested

These are tested, and aren't proved at all:
- who may list the people, and what the routes for people and severities save and show, apart from what's said above
- the limits on input
- that older data opens as it was
- that the example above runs, and that the commands below back up the data and restore it
- that a start that's refused for its settings leaves the data alone
- that acknowledged writes survive crashes, retries and races

One test runs random sequences of requests, waits and power failures on the server and on a plain model of the office. It compares the refusals, lists, counts, cases, histories and certificates.

## Running it for an office

### Settings

The service reads these from its environment.

| Setting | What it is |
|-|-|
| `ADMIN_TOKEN` | The administrator's token, of at least 16 bytes. It's required |
| `TIME_ZONE` | Where the office's days begin and end, such as `America/New_York` or `UTC`. It's required |
| `DATA` | The folder for the data. The default is `data` |
| `HOST`, `PORT`, `HOSTS` | Where it listens (127.0.0.1:8080 by default), and the names that it answers to |

If a required setting is unset or empty, the service names it on standard error and exits with 2, without listening or touching the data.

### Dates and the clock

The zone may differ from one start to the next, and dates that are on record never change with it.

**The machine's clock is trusted, and a wrong date stays on record,** along with the deadline and the last day to appeal that follow from it. While the office's date is before a case's `cited_on`, as it can be after a change of zone or of the clock, verifying the case gets 409 `before_citation`. No other step is held up, so a case with a wrong date can be withdrawn and cited afresh.

### Upgrading

**Back up before you install a new release,** since opening the data may upgrade it.

**An office that has run without `TIME_ZONE` must now set it.** Its data opens as before, with the dates that it was given in UTC.

**Data from before there were appeals opens with nothing lost.** Its severities and cases have 30 appeal days, counted from `cited_on`. Back it up first, since the earlier release won't start on data that uses appeals or withdrawals.

### Backing up and restoring

**Stop the service first,** for either. A copy that's taken while it runs may be damaged. If one is put back while it runs, writes can get 201 and then be lost, and it may not start again. Run these in the shell that started it, with `DATA` exported if you set it. If something else runs the service, stop and start it there, and wait until its process has ended.

    # Stop
    kill "$service" && wait "$service"

A backup is a copy of the whole data folder. This makes one in a new folder, and prints its name once it's complete. It holds every case, so keep it private, and keep a copy on another machine.

    # Back up
    backup=$(mktemp -d "backup-$(date +%Y-%m-%d-%H%M)-XXXXXX") &&
      cp -RLp "${DATA:-data}/." "$backup/data" && sync && echo "$backup"

**To restore, replace the whole folder.** Never copy single files, or copy over the ones that are there. Set `backup` to the name that was printed, unless this shell has just made that backup. This moves the folder that it replaces to `old`, in a new folder beside it, which you can remove once you no longer need it.

    # Restore
    folder=$(realpath -m "${DATA:-data}") &&
      aside=$(mktemp -d "$folder.replaced-XXXXXX") &&
      cp -Rp "${backup:?}/data" "$aside/new" &&
      { [ ! -e "$folder" ] || mv "$folder" "$aside/old"; } &&
      mv "$aside/new" "$folder" && sync

After either, start the service with its usual settings, which aren't in a backup.

    # Start
    TIME_ZONE=America/New_York tmp/main &
    service=$!

**A restore loses everything that was saved after the copy,** and the service can't know what that was. That includes citations, steps, people and changes to severities.

**So revocations, replaced tokens and changes of role must be redone,** by the administrator, before anyone else can reach the service. Until then, a token that was revoked or replaced after the copy works again, its replacement doesn't, and everyone has the role that they had in the copy. Keep a list of those changes outside the data folder.

### The health check

**`/healthz` can be `ok` while nothing can be saved, for any reason,** such as a full disk, full memory, or a data folder that was removed or replaced. It only says that the service is up, so watch the log too.

### Memory

All data is held in memory, as well as being saved in `DATA`. No case is ever removed, so it only grows.

**100,000 ordinary cases took about 235 MiB,** measured as the process's peak resident memory, and 320 MiB of disk. Each had an extension, a repair and a certificate, with an address of 40 characters and four texts of 200, and there were 1,000 owners. Longer texts take more, each further extension takes about 0.6 KB, and a write that has an `Idempotency-Key` takes about 1 KB more for a day. About 16 MiB of that is the index of addresses, which older data gains as it opens.

The limit is the setting `STET_MEMORY`, or else the container's or the machine's memory. Make it at least twice what the data takes, such as `STET_MEMORY=512M` for those cases. The log warns once half is used, and memory runs out at three quarters: `256M` held about 89,000 of them.

**When memory runs out,** a write that adds data gets 507 with `{"error":"memory",…}`, and saves nothing. That goes for citations, and also for every later step, though a small one may still fit. Deadlines keep running meanwhile, and so does the time to appeal. Nothing on record is lost, and reads go on, though a large page can get 503 or 507. A small reserve lets the administrator still revoke a token. `/healthz` doesn't show any of this, so watch the log.

**The office should then** stop the service, and start it on the same data with a higher `STET_MEMORY`, on a machine or container that has that much. Then send the refused requests again. Restarting with the same limit won't make room, and with a limit too small for the data, the service refuses to start and says how much it needs. It only finds that out by opening the data, which a new release may upgrade, so back up before you install one.

## Working on the code

Start with src/violation.stet (a case), src/state.stet (the rules on every change) and src/access.stet (who may do what). src/privacy.stet has the proofs about other owners' cases. NOTES.md has the rules that must always hold, and the smaller ones that this page leaves out.

The tests that run the whole server are in src/scenes/, in a file for each subject, beside their helpers and the plain model. The scripts in test/ run the built program. A change has to pass `stet prove --thorough`, and then `stet test --thorough --scripts`.
