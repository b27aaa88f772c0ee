# Notes

## Rules that must always hold
1. **Every wipe gets one result.** In a file that's accepted, every line after the header that isn't
   a blank row is one wipe or one background, and every row that names another as its background is
   a wipe. Each wipe is flagged, cleared or unpaired. It's unpaired if it has no background, if
   either counting time is zero or, in a new upload, if its net count is more than three thresholds
   below zero.
2. **A paired wipe is flagged** when its decay-corrected net count exceeds the threshold from its
   own background, and only then.
3. **Decay correction never lowers a count.**
4. **A wipe with an impossible time is refused.** That's one that was counted before it was
   collected, or over 24 hours after the desk's clock.
5. **Measuring adds a finding, and changes no status or figure in counts.** In a measured upload,
   every wipe has an efficiency, an area and an action level, and just the paired ones have a
   finding. In any other, none does. Every `over` wipe is flagged. A wipe is `within` only if its
   activity is at or under its action level, and its count could have detected that level.
6. **The safety officer is mailed** every flagged, unpaired or inconclusive surface of a new upload,
   through any relay that gives each reply within two minutes, including one that needs a login.
   That holds even if the upload is withdrawn first, which doesn't change the mail. A mail shows as
   sent only once the relay, or `SMTP=log`, has accepted it.
7. **A result stays on record,** unchanged, with the file that it came from. It's saved only if it
   follows from the counts, times, half-life, and any efficiency, area and action level that are
   saved with it.
8. **A form is recorded once.** One that's on record, and is still acceptable, gets that record
   again, with no new mail. A withdrawn upload doesn't count as its form's record.
9. **A withdrawal** always shows who made it, when and why, and is never changed or removed. It
   causes no mail and changes no other upload. The ordinary list has every upload that isn't
   withdrawn.

## Other rules

### The file
- A line ends in LF or CR LF. A lone CR doesn't end one, and refuses the upload wherever it is. So
  does an LF inside a quoted cell. Both do so even in a row that's otherwise blank.
- Headings may be in either case, and only the six that are read have to be unique. A blank row
  after the header is skipped, and a blank cell is empty, whatever kind of spaces it has.
- A row that can't be read, an id that's used twice, or a file with no wipes refuses the upload.
- Ids are case-sensitive. Several wipes may share a background, and one that names a missing row, or
  another wipe, has none.
- A file may have 1 MiB, 2,000 rows and 1,000 columns. An id may have 64 bytes, and a file's name
  255. A count is at most 4,294,967,295, and a counting time at most 1,000,000 s, to the
  millisecond.

### The form
- A field that's unknown, sent twice, or for a wipe that isn't in the file refuses the upload. A
  blank field counts as not sent, whatever kind of spaces it has.
- Every wipe needs a nuclide and a collection time, even if it's unpaired. A nuclide's letters may
  be in either case.
- A plain decimal is digits with at most one point, so `.25` and `100.` are read. A sign is refused,
  and so is a seventh place, even if it's 0.
- The shared efficiency and action level serve no wipe if the shared `nuclide` is missing or isn't
  listed. The shared area serves every wipe.
- A form may have 6 MiB in 12,006 parts, of which its fields' names and values may take 2 MiB. A
  surface may have 200 bytes.

### Results and refusals
- An unpaired wipe's `reason` is the first that's true of `no_background`, `zero_counting_time`,
  `zero_background_time` and `background_too_high`.
- The 900 half-lives of `too_decayed` are measured to the middle of the count.
- A refusal names only the first problem. A bad shared efficiency, area or action level comes before
  any wipe's missing one, and a wipe's missing efficiency before its missing action level. Wipes'
  times are checked in the file's order, and for each `counted_in_future` comes before
  `counted_before_collected` and `too_decayed`.

### Records
- The same file with the same surfaces, nuclides, times, efficiencies, areas and action levels is
  the same form, whoever sends it, whatever the file is called, and even if its figures would now
  differ. What counts is the value that each wipe gets. With any of those corrected, added or left
  out it's a separate record.
- Each token's holder may store 1 GiB in 100,000 files, including those of withdrawn uploads.
- A withdrawal's reason is trimmed of every kind of Unicode space, and is refused if only zero-width
  spaces are left.
- A withdrawal's body is read as JSON whatever its content type, and is refused if it has any other
  key, or `reason` twice. A bad body is refused before the upload is looked for, even if that's
  already withdrawn. One over the server's 64 KiB gets 413.

### Mail
- A figure is written like 3.69e55 if it's a billion or more from zero before rounding, so a
  negative activity may be too. A figure that rounds to zero has no sign. An unpaired wipe's counts
  are always written in full.
- A mail is tried until the relay accepts it, and goes to the address that's set at that time. After
  a crash it may arrive twice.
- A try is dropped after six and a half minutes of waiting for a reply, or for the three replies to
  commands that are sent at once. The last reply, which confirms the mail, may take ten.
- Waiting for a relay holds up no request. A stop gives a try 5 s to finish, or 25 s if the relay
  has the whole mail.
- If a mail is still waiting for a record from before unpaired wipes were mailed, it lists that
  record's unpaired wipes too.
