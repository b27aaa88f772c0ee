# Wipe Test Upload Desk

An HTTP service for radiation wipe tests. A technician uploads the counter's output file, with when
the wipes were taken and which nuclide was in use. Each wipe is paired with its background,
decay-corrected to its collection time, and **flagged**, **cleared** or reported as **unpaired**.
The safety officer is mailed the flagged surfaces, and the results stay on record with the raw file.

## Running it

    stet build
    TOKENS=ann:[REDACTED] SMTP=log MAIL_FROM=desk@example.com \
      OFFICER_EMAIL=officer@example.com tmp/main

That's a build to try. `stet release` writes one to ship, in out/.

| Setting | |
|-|-|
| `TOKENS` | Comma-separated `name:token` pairs. Each holder may upload, and read every record |
| `OFFICER_EMAIL`, `MAIL_FROM` | Who is mailed the flagged surfaces, and from which address |
| `SMTP` | The relay's `host:port`, which has to offer TLS, or `log` to print mail instead |
| `SMTP_LOGIN` | `user:password@host`, if the relay needs a login |
| `HOST`, `PORT`, `HOSTS` | Where it listens (127.0.0.1:8080), and the names that it answers to |
| `DATA` | The folder for its records (data). Results are held in memory too, at under 1 KB a wipe |

## Uploading

    cat > /tmp/run.csv <<END
    id,kind,counts,seconds,counted_at,background
    B1,background,100,60,2027-01-05T13:58:00Z,
    W1,wipe,115,60,2027-01-05T14:00:00Z,B1
    W2,wipe,104,60,2027-01-05T14:02:00Z,B1
    W3,wipe,131,60,2027-01-05T14:04:00Z,
    END
    curl 127.0.0.1:8080/uploads -H 'Authorization: Bearer [REDACTED]' \
      -F file=@/tmp/run.csv -F nuclide=Tc-99m -F collected_at=2027-01-05T08:00:00Z \
      -F 'surface.W1=Hot lab sink' -F nuclide.W2=I-131

That flags W1, clears W2, and reports W3 as unpaired.

The file is UTF-8 CSV with those six columns, in any order, and others are ignored. `counts` is the
total and not a rate, `counted_at` is when the count began, and `background` is the id of a wipe's
background row. Times need an offset or a Z.

The fields `nuclide` and `collected_at` are for every wipe. `nuclide.ID` and `collected_at.ID` take
their place for one wipe, and `surface.ID` names its surface, which is otherwise called by its id.

| Route | |
|-|-|
| `POST /uploads` | 201 with the results, or 200 if they're already on record. A file or field that's wrong gets 422, with an `error` and a `message`, and nothing is kept |
| `GET /uploads` | Summaries, newest first. Pass `limit`, and a page's `next` as `from` |
| `GET /uploads/ID` | Each wipe's result, and whether the `mail` is `waiting`, `sent` or `not_needed` |
| `GET /uploads/ID/file` | The raw file |
| `GET /nuclides` | The nuclides that it knows, and their half-lives |
| `GET /healthz` | Whether it's up. Only this needs no token |

## How a wipe is decided
For a wipe of G counts in t seconds, and a background of B counts in b seconds, with r = t / b:

    net       = G - B r
    factor    = 2 ^ ((counted_at - collected_at + t / 2) / half-life)
    corrected = net × factor, or just net if that's not above 0
    threshold = 1.645 √(B r (1 + r))

It's flagged if corrected > threshold. NOTES.md has the open questions about this.

## What's proved
Once the file and the fields have been read, and unless the upload is refused:
- Each wipe gets exactly one result, from its own count, times, nuclide and named background.
- It's unpaired just when it has no background, or one of the two counting times is zero. Otherwise
  it's flagged just when its corrected net count exceeds the threshold, which follows the formula.
- Decay correction never lowers a count, and never clears a wipe that was over the threshold as it
  was counted. That the factor is at least 1 is checked on every call.
- A wipe that counted no faster than its background is never flagged.
- No wipe was counted before it was collected.

It's also proved that deciding a wipe refuses it only for that, or for being too decayed to correct,
and that no route or job edits or removes an upload.

## What's only tested, or checked at run time
Tested: reading the file and the fields, the values of the net count and the decay factor, when a
wipe is too decayed, that what's saved, sent back and mailed is what was decided, who may call, and
that an upload and its mail survive crashes, disk faults and relay outages. Mail is tested only
against a simulated relay.

Checked on every save: an upload with a flagged wipe has its mail queued.
