# Wipe Test Upload Desk

This is an HTTP service that tells a radiation safety officer which surfaces are contaminated.

A technician wipes benches and floors, and counts the wipes later. They then upload the counter's
output file, and say when the wipes were taken and which nuclide was in use. The desk pairs each
wipe with its background count, corrects it for the decay since it was collected, and reports it as
**flagged**, **cleared** or **unpaired**. It mails the officer the flagged and unpaired surfaces,
and keeps the results on record with the raw file.

If the form also gives an efficiency and an action level, each paired wipe gets an activity, and is
found to be **over** that level, **within** it or **inconclusive**. An upload that was sent by
mistake can be **withdrawn**.

## Trying it
Build the desk and start it. This prints mail instead of sending it, and printed mail counts as
sent, so it has a data folder of its own.

    stet build
    DATA=tmp/trial SMTP=log TOKENS=ann:[REDACTED] \
      MAIL_FROM=desk@example.com OFFICER_EMAIL=officer@example.com tmp/main

In another terminal, upload a file with one background and three wipes.

    cat > tmp/run.csv <<END
    id,kind,counts,seconds,counted_at,background
    B1,background,100,60,2027-01-05T13:58:00Z,
    W1,wipe,115,60,2027-01-05T14:00:00Z,B1
    W2,wipe,104,60,2027-01-05T14:02:00Z,B1
    W3,wipe,131,60,2027-01-05T14:04:00Z,
    END
    curl 127.0.0.1:8080/uploads -H 'Authorization: Bearer [REDACTED]' \
      -F file=@tmp/run.csv -F nuclide=Tc-99m -F collected_at=2027-01-05T08:00:00Z \
      -F 'surface.W1=Hot lab sink' -F nuclide.W2=I-131

The reply is 201, with the report below. Its `id` and `uploaded_at` will differ, and each `…` stands
for the nuclide, times and counts that the wipe was decided from.

    {"id":"06647f3d2dc1a987bd16d21238488eb8","uploaded_by":"ann",
     "uploaded_at":"2027-01-07T18:45:10.297Z",
     "file":{"name":"run.csv","bytes":203,
       "sha256":"fecd25778836425594c88b37a81f78755a198fed2ba769e21bfdb0989e9037ba"},
     "flagged":1,"cleared":1,"unpaired":1,"mail":"waiting","wipes":[
      {"id":"W1","surface":"Hot lab sink","status":"flagged","net_counts":15,
       "decay_factor":2.00030742183371,"corrected_net_counts":30.00461132750565,
       "threshold":23.263813101037414,…},
      {"id":"W2","surface":"W2","status":"cleared","net_counts":4,
       "decay_factor":1.0219814326142989,"corrected_net_counts":4.087925730457195,
       "threshold":23.263813101037414,…},
      {"id":"W3","surface":"W3","status":"unpaired","reason":"no_background",…}]}

W1 is flagged because half of its activity had decayed before it was counted, so its 15 net counts
stand for 30. The first terminal logs the officer's mail, whose subject is "Wipe tests: 1 surface
flagged, 1 unpaired".

    These surfaces are flagged as contaminated.

    - Hot lab sink (wipe W1, Tc-99m, collected 2027-01-05T08:00:00.000Z)
      30.00 corrected net counts, over a threshold of 23.26

    These wipes are unpaired, so their surfaces are neither flagged nor cleared.

    - W3 (wipe W3, no_background)
      131 counts in 60 s

    Uploaded by ann at 2027-01-07T18:45:10.297Z.
    All of the results are at /uploads/06647f3d2dc1a987bd16d21238488eb8

An upload whose wipes are all cleared sends no mail, unless one of them is inconclusive.

## How far to trust it
**It's proved** that each wipe is decided and judged by the rules on this page, given its decay
factor, and that no route saves a result that breaks them. It's also proved that a record is never
edited or removed, and that a mail names every flagged, unpaired or inconclusive surface of its
upload.

**It's only tested** that the decay factor has the right value, that the file's cells and the times
are read correctly, that the routes join the proved steps up, that only a token's holder may call,
and that records and mail get through crashes and outages.

**Nobody has checked** the half-lives against a reference. A correct decision can also mislead, as
it does for a very late or very short count, so read the [limits](#limits) before relying on one.
[Proofs and tests](#proofs-and-tests) has the whole account.

## Running it for real
`stet release` writes a build to ship, in out/. It takes these settings from its environment, and
won't start without the first four.

| Setting | |
|-|-|
| `TOKENS` | Comma-separated `name:token` pairs. Each holder may upload, and read or withdraw any record |
| `OFFICER_EMAIL`, `MAIL_FROM` | Who is mailed, and from which address |
| `SMTP` | The relay's `host:port`, which has to offer TLS, or `log` to print mail instead. Printed mail counts as sent, so don't use `log` on real records |
| `SMTP_LOGIN` | `user:password@host`, if the relay needs a login |
| `HOST`, `PORT`, `HOSTS` | Where it listens (127.0.0.1:8080), and the names that it answers to |
| `DATA` | The folder for its records (data). Results are held in memory too, at under 1 KB a wipe |

### Upgrading
**Take a backup first.** This build opens the data of every earlier one, but an earlier build may
not start on that data afterward.

| A build from before | Won't start once this one has saved |
|-|-|
| Unpaired wipes were mailed | Anything |
| Wipes were measured | A measured upload |
| Uploads could be withdrawn | A withdrawal |
| A background could be too high | A wipe with the reason `background_too_high` |

Old records keep their figures and results:
- Those from before unpaired wipes were mailed got no mail if none of their wipes was flagged. They
  were also corrected to the middle of the count, which is too high for a long one.
- A wipe that an earlier build cleared against too high a background stays cleared, and isn't
  mailed.

To have an old record decided again, withdraw it and send its form again.

## Uploading
A form has the counter's file, and fields that describe its wipes.

### The file
The file is UTF-8 CSV with the columns `id`, `kind`, `counts`, `seconds`, `counted_at` and
`background`, in any order, and others are ignored. `kind` is `wipe` or `background`, `counts` is
the total and not a rate, `counted_at` is when the count began, and `background` is the id of a
wipe's background row. Times need an offset or a Z, and may leave out their seconds, as in
`2027-01-05T08:00Z`.

A background row may leave its `background` cell empty, or name itself. One that has any other id
there may be a mislabeled wipe, so it gets 422 `bad_file` with its id.

A row is one line. A cell with a line break, in any column or the header, gets 422 `bad_file` with
the line where its row starts. That refuses an honest remark of two lines too, since stray quotes
such as ditto marks look the same, and could hide a wipe.

### The fields
The fields `nuclide` and `collected_at` are for every wipe. `nuclide.ID` and `collected_at.ID` take
their place for one wipe, and `surface.ID` names its surface, which is otherwise called by its id.
A collection time may be written in any way that `counted_at` may.

A form with any of these fields is *measured*. Each is a plain decimal of at most six places, and
may also be sent as `NAME.ID` for one wipe.

| Field | |
|-|-|
| `efficiency` | Counts per decay, from 0.0001 to 1 |
| `area_cm2` | The area wiped, from 1 to 10000. It's 100 if it isn't sent |
| `action_level` | In dpm per 100 cm², above 0 and at most 100000000 |

Every wipe of a measured form, paired or not, needs an efficiency and an action level. Both depend
on the nuclide, so the shared ones serve only wipes whose nuclide is the one in the shared `nuclide`
field. In the example, W2 would need `efficiency.W2` and `action_level.W2`. A value that's missing
gets 422 `bad_field`, and so does one that's bad, even if no wipe uses it.

### Times that are refused
One wipe's times can refuse the whole upload, with 422 and a message that names the wipe:

| `error` | The wipe was counted |
|-|-|
| `counted_in_future` | Over 24 hours after the desk's clock |
| `counted_before_collected` | Before it was collected |
| `too_decayed` | Over 900 half-lives after it was collected, and it's paired or its background is too high |

## Routes

| Route | |
|-|-|
| `POST /uploads` | 201 with the results, or 200 with its record if the form was sent before, and that wasn't withdrawn. A file or field that's wrong gets 422, a form that's malformed or too large 400 or 413, one past the holder's quota 403 `over_quota`, and one that the disk has no room for 507. Each has an `error` and a `message`, and nothing is kept |
| `GET /uploads` | Summaries, newest first. A page has 50, or a `limit` of 1 to 200. To go on, pass its `next` as `from`. Withdrawn uploads are listed only with `all=true` |
| `GET /uploads/ID` | Each wipe's result, and whether the `mail` is `waiting`, `sent` or `not_needed` |
| `GET /uploads/ID/file` | The raw file |
| `POST /uploads/ID/withdraw` | 200 with the report. A bad body or reason gets 400 `bad_request`, and an unknown upload 404 |
| `GET /nuclides` | The nuclides that it knows, and their half-lives |
| `GET /healthz` | Whether it's up. Only this needs no token |

## Withdrawing
To withdraw an upload, put its `id` in place of ID, and give a reason.

    curl 127.0.0.1:8080/uploads/ID/withdraw -H 'Authorization: Bearer [REDACTED]' \
      -H 'Content-Type: application/json' -d '{"reason": "Wrong nuclide"}'

The reason is trimmed, and must then be 1 to 200 bytes on one line, with only the characters that a
surface's name may have. The upload's report and summary gain `withdrawn_by`, `withdrawn_at` and
`withdrawn_reason`, which never change, even if it's withdrawn again. Its report and raw file can
still be read by its id, but it leaves the ordinary list.

It's no longer the record of its form. So to undo a withdrawal, send the form again, which makes a
new upload that's mailed like any other.

The officer isn't mailed about a withdrawal. **A mail that's still `waiting` goes all the same,** so
that withdrawing can't keep a flagged surface from the officer. Its link shows the withdrawal.

## How a wipe is decided
For a wipe of G counts in t seconds, a background of B counts in b seconds, and a half-life of H,
with r = t / b and x = t × ln 2 / H:

    net       = G - B r
    factor    = 2 ^ ((counted_at - collected_at) / H) × x / (1 - e ^ -x)
    corrected = net × factor, or just net if that's not above 0
    threshold = 1.645 √(B r (1 + r))

It's flagged if corrected > threshold.

If net < -3 × threshold, comparing unrounded figures, one of the two counts is wrong. The wipe is
then unpaired, with the reason `background_too_high`. Other wipes that name the same background are
each decided by themselves.

## How a measured wipe is judged
Measuring changes none of that. A paired wipe gets three more figures, as of its collection:

    scale              = 60 / t / efficiency × 100 / area_cm2
    dpm_per_100cm2     = corrected × scale
    bq_per_cm2         = dpm_per_100cm2 / 6000
    mda_dpm_per_100cm2 = (2.71 + 2 × threshold) × factor × scale

The activity may be negative. The MDA is the least activity that this count would reliably detect.
**Nothing allows for what a wipe leaves behind:** these figures are for what it picked up.

| `finding` | Comparing unrounded figures |
|-|-|
| `over` | The activity exceeds the action level, and net, before correction, exceeds the threshold |
| `within` | Neither the activity nor the MDA exceeds the action level |
| `inconclusive` | Any other paired wipe, whether it's flagged or cleared |

A measured report also gives each wipe its `efficiency`, `area_cm2` and `action_level`. It and the
list's summary have the totals `over`, `within` and `inconclusive`. Other reports have none of
these.

The officer gets one mail if any wipe is flagged, unpaired or inconclusive, such as "Wipe tests: 1
over the action level, 0 inconclusive; 3 surfaces flagged, 1 unpaired". It lists those that are
over, which alone are called contaminated, then the inconclusive, then those that are flagged but
within their level, and then the unpaired. In any mail, a figure of a billion or more is written
like 3.69e55.

## Limits
- **The threshold** is Currie's critical level at 95%, which is 0 for a background of no counts. It
  isn't decay-corrected, though the correction multiplies counting noise. So a clean wipe that's
  counted several half-lives late is flagged up to half of the time.
- **A late wipe** is decided like any other. After many half-lives nothing is left to count, so it
  may be cleared however dirty the surface was. Its result shows the decay factor. If it's measured
  and its MDA exceeds its action level, it's never `within`.
- **A very short count,** of a wipe or of its background, may clear a dirty surface, since there's
  no least counting time.
- **A file that's cut inside its last cell** may clear one too, as when 9000 counts are cut to 90.
  It can't be told from a whole file that has no final line break.
- **An efficiency or an action level** is taken as it's sent, if it's in range. A mail gives the
  level to two decimals, so one under 0.005 shows there as 0.00.
- **A wipe that's labeled as a background,** and names none, can't be told from a spare background.
  It gets no result.
- **A contaminated background** isn't noticed unless a wipe counts far below it. Until then it's
  subtracted like any other, and may clear a dirty surface.
- **A background's date** isn't checked, so one from ten years ago, or from next year, is used.
- **A corrected form** is a separate record, and nothing links the two. Both are listed until one
  is withdrawn. If it's corrected back, it gets its first record, unless that was withdrawn.
- **A withdrawal** can't be undone if its form would now be refused, as an old record's may be.
- **A damaged raw file** isn't mended by sending its form again, which only gets its record.
- **One early wipe** refuses its whole file, so no other wipe in it is decided until that's mended.
- **The format** is only the CSV above, so any other output has to be converted first.
- **The half-lives** weren't checked against a reference. A nuclide that isn't listed is refused,
  and one that's fed by a parent is taken to decay by itself.
- **A slow relay** may take two minutes over its greeting, and over each later reply. One that's too
  slow is tried again. A TLS handshake isn't a reply, and gets only 25 s, which is the most that
  Stet allows.
- **`SMTP=log`** counts as a relay. One start with it on real records marks the mails that were
  owed as sent, and the officer never gets them.
- **`/healthz`** says nothing about mail or saving. It gets 200 even while no mail can go, or no
  upload can be saved.
- **Old records** aren't decided again when the rules change. See [Upgrading](#upgrading).

## Proofs and tests
`stet prove --thorough` checks the proofs, and `stet test --thorough --scripts` runs the tests. A
module's tests are beside it, and those of the whole desk are in src/scenes/, by subject.

### What's proved
Each proof covers one step, such as reading the file, deciding a wipe or saving a change. The proofs
take Stet's libraries on trust, including the store. They don't rule out a panic, which fails that
request or that try at a mail.

**Reading an upload that's accepted**
- The file gives as many wipes and backgrounds as it has lines after the header, not counting blank
  rows. Each row that's read becomes its own wipe or background, and one that names another as its
  background is a wipe.
- Each wipe gets its own surface, nuclide and collection time if they were sent. Otherwise its
  surface is its id, and it gets the shared nuclide and time.
- No field is repeated, unknown or for a wipe that isn't there.
- Every wipe is measured if any efficiency, area or action level was filled in, and otherwise none
  is. It gets its own values, or else the shared ones, or an area of 100. It never gets the shared
  efficiency or action level unless it has the shared nuclide.

**Deciding**
- Each wipe gets exactly one result, from its own count, times, nuclide and named background.
- It's unpaired just when it has no background, one of the two counting times is zero, or its net
  count is more than three thresholds below zero, and the reason that's given is true. Otherwise
  it's flagged just when its corrected net count exceeds the threshold.
- Given the decay factor, the net count, the corrected count and the threshold follow the formulas
  above, apart from rounding. The factor is worked out from the wipe's own times and half-life.
- Decay correction never lowers a count, and never clears a wipe that was over the threshold as it
  was counted. This rests on the factor being at least 1, which is checked on every call.
- A wipe that counted no faster than its background is never flagged.
- Deciding refuses an upload just when a wipe was counted over 24 hours after the desk's clock, or
  before it was collected, or over 900 half-lives after it was collected, with a background and
  neither counting time zero. An upload that passes may still be refused when it's saved, as it is
  past the holder's quota.

**Judging**
- Just the paired wipes of a measured form get an activity, an MDA and a finding. Given the decay
  factor, those follow the formulas and the table above, apart from rounding.
- A wipe is `within` only if its activity and its MDA are at or under its action level. A surface at
  that level would then be expected to give a net count of at least the threshold.
- Every `over` wipe is flagged, and was over the threshold before it was corrected.
- Measuring doesn't change a wipe's status or its figures in counts.

**The records, for every route and job, including those added later**
- A new upload has at least one wipe, and none was counted before it was collected. Each result
  follows from the counts and times that are saved with it, and its nuclide's listed half-life.
- None of its wipes is cleared or `within` with a net count more than three thresholds below zero.
- Either all of its wipes are measured or none is. Each activity and finding follows from the
  figures, efficiency, area and action level that are saved with it.
- No upload's record is edited or removed.
- A new upload needs a mail just when it has a flagged, unpaired or inconclusive wipe.
- Only an upload that needs a mail is marked as mailed, and that mark is never changed or removed.
- A withdrawal is of an upload that's on record, says who made it and when, and is never changed or
  removed.

**Saving and withdrawing**
- A form that's accepted is saved as a new upload, unless it already has a record that isn't
  withdrawn.
- Withdrawing saves the reason that it's given, unless the upload already has a withdrawal, which
  then stays. It changes no other withdrawal, no upload's results, and no mark of a mail.
- The list's filter leaves an upload out just when it's withdrawn and `all` isn't asked for.

**Reports and mail**
- A report or a summary shows who withdrew its upload, when and why, just if it's withdrawn.
- A report has every saved wipe in order, with its id, surface and status, and either its figures in
  counts or why it's unpaired. A measured one also has each wipe's saved efficiency, area, action
  level, activity, MDA and finding. The totals match the wipes.
- A report says `sent` just when the upload is marked as mailed, and never says `not_needed` if a
  wipe is flagged or inconclusive. Nor does it if one is unpaired, except in a record from before
  those were mailed.
- A mail is addressed to the officer, and names every flagged, unpaired or inconclusive surface of
  its upload.
- Sending a mail succeeds only if the relay, or `SMTP=log`, accepted it.

### What the compiler enforces
Marking an upload as mailed takes a receipt, which only src/mailing.stet can make. No module may
cancel or remove a queued mail, or skip a rule's proof.

### What's checked at run time
Every save is checked against the rules on records above, and these four, which aren't proved:
- No wipe in a new upload is counted over 24 hours after it's saved.
- A new upload has one mail queued, about itself, if it needs one, and otherwise none.
- An upload isn't marked as mailed while its mail is still queued.
- A withdrawal's name and reason aren't empty.

### What's only tested
**The whole desk**
- The routes join the proved steps up, from the form to the stored file, the JSON and the mail. So
  the counts and times that are saved are the ones that were sent, and a reply has the right record.
  Generated uploads, measured and not, and runs of forms, withdrawals, outages and restarts, are
  compared with a plain model of the desk.
- Only a token's holder may call, and the desk won't start without its tokens and addresses.

**Reading**
- The multipart form, the file's columns and each line's cells are read correctly. A well-formed
  file and fields are accepted, and a lone CR is refused.
- A time's text is read correctly, and alike in the file and in a field.
- An efficiency, area or action level that's bad or out of range is refused, even if no wipe uses
  it.
- A withdrawal's reason is read, trimmed and refused as described above.

**Deciding and judging**
- **The decay factor has the right value,** to eleven digits. The corrected count, the activity and
  the MDA all depend on it.
- The half-lives match a second list in seconds. That catches a wrong unit or a later slip, but
  neither list was checked against a reference.
- A wipe that's counted too early or too late gets the right `error`.
- An activity and an MDA are finite.

**Records**
- An upload's raw file is kept, and an upload, its mail and a withdrawal survive crashes and disk
  faults.
- A repeated form is recorded once, and is answered with that record, and never a withdrawn one.
- The list's pages are full, and give each upload that isn't left out once.
- A new form gets 403 just when it's past its holder's quota of bytes or of files. Small quotas
  stand in for the real ones, except in slow/quota.stet, which is run by hand.
- Old records open unchanged, on data folders that earlier builds wrote (test/before-*).

**Reports and mail**
- A report's other fields are right. So are a mail's headings and the rest of its text. It names no
  other surface, and nobody else gets a copy.
- A mail that's owed goes out in the end, even after the relay's outage. A withdrawal causes no
  mail, and stops none that's owed.
- A relay that takes two minutes over each reply gets its mail, and the wait holds up neither a
  request nor a stop.
- `SMTP_LOGIN` is sent to a relay that needs it. The tests use only simulated relays and TLS.
