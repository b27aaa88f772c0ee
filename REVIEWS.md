# Reviews

## 2027-01-07, at 6bf3e8d
One small bug. I found no wrong result, lost record or panic. The first question for the owner
matters more than the bug does.

Below, *the file* and *form A* are those in the ticket on withdrawals: B1 has 100 counts and W1 has
115, each in 60 s at 2027-01-05T14:00:00Z, with Tc-99m collected at 08:00.

### Bug
**A holder who is past the quota of 100,000 files gets 507, and not 403.**
- Input: as ann, upload the file 100,000 times, each with another id for its wipe. All get 201. Then
  send form A.
- Right answer: 403. README.md gives that for a form "past the holder's quota", and NOTES.md gives
  the quota as "1 GiB in 100,000 files". The 1 GiB does get 403.
- What it did: 507, with `too_many_files` as both `error` and `message`. A client would take that
  for a fault of the server's, though bo's form got 201 straight afterward.

### For the owner to decide
I saw each of these. README.md or NOTES.md already names those marked *known*.

1. **The officer is mailed about an upload that's already withdrawn** (known), though the ticket
   says "no more mail about it". With the relay down, I sent form A, withdrew it and sent it again.
   Once the relay was up, both mails went, the withdrawn one last. It says "flagged as contaminated"
   and nothing of the withdrawal, and its link needs a token. An upload has only one mail, so the
   ticket's words can only mean one that's waiting. Should it be stopped, say that it's withdrawn,
   or stay as it is?
2. **A very late wipe is cleared, and nobody is told** (known). With F-18 collected 72 hours earlier
   and W1 at 100 counts, it's cleared and `mail` is `not_needed`. At 101 counts it's flagged, with
   7e11 corrected counts. If the form is measured, the first is inconclusive and is mailed.
3. **A bad background passes a dirty surface.** With I-131, `efficiency=0.25` and
   `action_level=2000`, W1 at 5,000 counts is `over`, at 20,028 dpm. If B1 is contaminated, at 9,000
   counts, W1 is cleared and `within`, at -16,000 dpm, with no mail. A background that's dated 2017
   or 2028 is used too (known).
4. **A relay that takes 25 s to greet never gets a mail.** Each try is dropped after 20 s, which no
   setting changes, and the mail stays `waiting`. Only the log says why.
5. **One start with `SMTP=log` marks an owed mail as `sent`** (known), so the officer never gets it.
6. **A damaged raw file isn't mended by sending its form again.** After I edited, cut or removed the
   stored copy, downloading it got 503. Form A then got 200, and the download still got 503.
7. **A file that's cut inside its last cell is accepted.** With `counts` as the last column, and
   9000 cut to 90 with no final line break, W1 is cleared. Refusing such a file would refuse honest
   ones that lack that line break too.
8. **Noise is flagged as contamination** (known): 102 counts against 100, four half-lives late, or
   1 count against a background of 0.
9. **One wipe that's counted a second early refuses its file** (known), so another in it, of 9,000
   counts, isn't decided or mailed.
10. **A withdrawal can't always be undone** (known). The record in test/old-data that's dated 2028
    can be withdrawn, and its form then gets 422.
11. **The half-lives still need checking against a reference** (known). I had none either.

### What I tried, on the built server
- **Figures:** 27,000 random measured wipes, with counts, times and amounts up to their limits,
  against a 60-digit model of README.md's formulas. Every status and finding agreed, and every
  figure did to eleven digits. Also counts of 1 ms to 2 s with no delay, for every nuclide.
- **Input:** odd numbers, times, ids, quotes, line ends, encodings, file names, withdrawal bodies
  and list queries, a file that's pasted in twice, and strangers on every route.
- **Callers at once:** 32 of them sending and withdrawing 25 forms, through eight kills. Every
  confirmed upload and withdrawal was kept, no form had two live records, the pages were full, and
  every upload was mailed.
- **Mail,** through a loopback relay with STARTTLS and a login: an outage with a restart, a kill
  during a mail, a reply that took 75 s, and a mail of 1,999 surfaces behind 60 that were refused.
- **Data:** the three old folders, store files that were cut short or missing, a folder that was
  linked or replaced while in use, and a second server on the same folder.
- **Size:** both quotas, and 600,000 wipes with the longest names (400 MB, and 2 s to restart).

### What's called proved
Two sentences in README.md said more than their claims do. In a copy, I planted a slip against each.
The claims were still proved, though tests failed for both.
- "An alert is addressed to the officer alone": the claim allows a blind copy to someone else.
- "A form is never taken for a repeat of a withdrawn upload": the claim is about what's saved, so it
  allows a reply with the withdrawn record when the form also has a live one.

A third, that an upload which has been read is refused "just when" its times are wrong, left out the
quota and faults in saving.

## 2027-01-07, a second review, at e7d1c13
I found no new bug. The code is the same as for the review above, so its bug and its questions still
stand. I looked where it didn't, and didn't check what's called proved.

*The file* and *form A* are as above. *Form B* is A with `nuclide=I-131`, which clears W1.

### For the owner to decide
I saw each of these, and they're numbered on from those above.

12. **A wipe that's labeled as a background drops out, and nobody is told.** Add the row
    `W2,background,9000,60,2027-01-05T14:00:00Z,B1` to the file, and send form B. It gets 201 with
    only W1, and no mail. It's refused only if the form has a field for W2. Should a background that
    names a background of its own be refused, or one that no wipe uses be reported?
13. **A count that's cut short clears a dirty surface.** With form B, W1 at 180 counts in 60 s is
    flagged. The same rate for 1 s is cleared with no mail, and so is 0 counts in 0.001 s. If the
    form is measured, the last is inconclusive and is mailed. A short background does the same: W1
    at 250 counts is flagged against 120 counts in 60 s, and cleared against 2 counts in 1 s. Should
    there be a least counting time?
14. **An old record's unpaired wipe is never mailed** (known). The build at aa03075 took form B with
    an unpaired W2 of 9,000 counts. Today's build shows `not_needed`, and sending the form again
    mails nothing. Withdrawing it and then sending it again does get it mailed.
15. **An efficiency of 1% that's typed as `1` is read as 100%** (known, in that any value in range
    is taken). With form B, W1 at 200 counts and `action_level=2000`, it's `within` at 102 dpm,
    where `0.01` makes it `over` at 10,219. It's still flagged and mailed, but as within its level.
16. **The desk looks healthy while it can't mail or save.** `/healthz` got 200 with a relay whose
    certificate it didn't trust, with one that offered no TLS, and while every write got 507. So
    whoever watches only that won't learn that the officer is getting no mail.
17. **Two reasonable inputs are refused.** Both get 422, so nothing is lost.
    - `collected_at=2027-01-05T08:00Z`, with no seconds, is told that it "must be a time with its
      offset", which it has. The file's `counted_at` may be written that way.
    - A file whose lines all end in a lone CR is refused, though NOTES.md calls that a line break.

### What I tried, on the built server
- **Upgrades and rollbacks:** I built aa03075, 06ec11c and be6e76a, and killed each with mail still
  waiting. Today's build, and its release, kept every figure and raw file, knew every repeat, and
  sent each owed mail once. After a withdrawal, each old build refused the data and left it as it
  was.
- **No room:** memory filled at `STET_MEMORY=128M`, and writes made to fail by a limit on file size.
  Uploads and withdrawals got 507, and reads went on. Owed mails each went once, even 134 of them
  with memory full. 1,199 repeats of a 1 MB form used up no quota, and a repeat got 200 at the
  quota.
- **Mail:** TLS from the start on port 465, AUTH LOGIN, a password with `@` and `:` in it,
  greylisting, a lost final reply, and surfaces that look like mail syntax. No login or mail went to
  a relay that was untrusted or had no TLS.
- **Input:** byte order marks, thousands separators, odd ids in fields' names, invisible and
  right-to-left text, forms that were chunked, cut short or in .NET's style, and idempotency keys.
  Times with microseconds, or from the year 0, were still repeats after a kill.
- **Work:** 64 of the largest forms at once (3 s), a list behind 50,000 withdrawn uploads (35 ms),
  1,000 forms for one full file (0.25 s for the last), and files of a million blank lines. Only a
  `collected_at` with two million decimal places, shared by 1,999 wipes, ran out of CPU time. It got
  500 and saved nothing, and no real user would send it.
