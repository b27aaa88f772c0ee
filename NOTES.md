# Notes

## Open questions
- **Should the threshold be decay-corrected too?** SPEC.md compares the corrected net count with a
  threshold from the background alone, so it isn't. That errs toward flagging: the correction also
  multiplies counting noise, so a clean wipe that's counted several half-lives late is flagged up to
  half of the time.
- **Should a wipe that's counted very late be cleared at all?** After many half-lives nothing is
  left to count, however dirty the surface was. SPEC.md sets no deadline, so such a wipe is decided
  like any other, and its result shows the decay factor.
- **Should unlikely times be refused?** A wipe whose background was counted ten years before is
  decided like any other.
- **Should a correction replace the record that it corrects?** Nothing links the two. If a form is
  corrected and then corrected back, it gets its first record, and the wrong one stays the newest.
- **Should `SMTP=log` leave alerts waiting?** It stands in for the relay in rule 6. So one start with
  it, on real records, marks the alerts that were owed as sent, and the officer never gets them.
- **Does a wipe that was counted before it was collected refuse its whole file?** It does here,
  since SPEC.md also says that each wipe in a file ends up flagged, cleared or unpaired.
- **Which threshold, and which file format?** SPEC.md names neither. The threshold is Currie's
  critical level at 95%, which is 0 for a background of no counts. The file is CSV.
- **Are the half-lives the ones that the site uses?** Those in src/nuclides.stet were entered with no
  reference at hand, as was their copy in src/nuclides.tests, so a safety officer should check them.
  Any other nuclide is refused, and a nuclide that's fed by a parent is taken to decay by itself.

## Rules that must always hold
1. A surface is flagged when its wipe's decay-corrected net count exceeds the threshold from that
   wipe's own background, and only then.
2. Decay correction never lowers a count.
3. A wipe that was counted before it was collected, or over 24 hours after the desk's clock, is
   refused.
4. A wipe with no background, or a counting time of zero, is unpaired: never flagged or cleared.
5. In a file that's accepted, every line after the header that isn't a blank row is one wipe or one
   background. Each wipe gets one result: flagged, cleared or unpaired.
6. The safety officer is mailed every flagged or unpaired surface of a new upload, also through a
   relay that needs a login. A mail shows as sent only once the relay has accepted it.
7. A result stays on record, unchanged, with the file that it came from.
8. A result is saved only if it follows from the counts, times and half-life that are saved with it.

## Other rules
- Several wipes may share a background. One that names a missing row, or another wipe, is unpaired,
  and so is one whose background has a counting time of zero. Ids are case-sensitive.
- An unpaired wipe's `reason` is the first that's true of `no_background`, `zero_counting_time` and
  `zero_background_time`.
- Headings may be in either case, and only the six that are read have to be unique. A blank row
  after the header is skipped.
- A row that can't be read, an id that's used twice, or a file with no wipes refuses the upload.
- So does a field that's unknown, sent twice, or for a wipe that isn't in the file. A blank field
  counts as not sent, and a blank cell as empty, whatever kind of spaces they have.
- Unpaired wipes need a nuclide and a collection time too.
- A line break is LF, CR LF or a lone CR. One in a cell refuses the upload even if its row is blank.
- A paired wipe that's counted over 900 half-lives after its collection refuses the upload, since
  its corrected count might not fit in a number. That's measured to the middle of its count.
- A refusal names only the first problem. Wipes' times are checked in the file's order, and for each
  `counted_in_future` comes before `counted_before_collected` and `too_decayed`.
- The same file with the same surfaces, nuclides and times is one record and one mail, whoever sends
  it, and even if its figures would now differ. With any of those changed it's a new record, and the
  earlier one stays.
- A record from before unpaired wipes were mailed needs a mail only if it has a flagged wipe. If that
  mail is still waiting, it lists the unpaired wipes too.
- A mail is tried until the relay accepts it, and goes to the address that's set at that time. After
  a crash it may arrive twice.
- A file may have 1 MiB, 2,000 rows and 1,000 columns, and each token's holder may store 1 GiB in
  100,000 files. An id may have 64 bytes, a surface 200 and a file's name 255. A count is at most
  4,294,967,295, and a counting time at most 1,000,000 s, to the millisecond.
