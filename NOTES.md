# Notes

## Open questions
- **Does a TLS handshake count as a reply in rule 16?** Stet's mail library gives it at most 25 s,
  so it's taken not to. A relay on port 465 that's slow before its handshake, and not after it, is
  tried again for as long as it stays that slow, and its mail stays `waiting`.

## Rules that must always hold
1. A surface is flagged when its wipe's decay-corrected net count exceeds the threshold from that
   wipe's own background, and only then.
2. Decay correction never lowers a count.
3. A wipe that was counted before it was collected, or over 24 hours after the desk's clock, is
   refused.
4. A wipe with no background, or a counting time of zero, is unpaired: never flagged or cleared.
5. In a file that's accepted, every line after the header that isn't a blank row is one wipe or one
   background. Every row that names another row as its background is a wipe. Each wipe gets one
   result: flagged, cleared or unpaired.
6. The safety officer is mailed every flagged, unpaired or inconclusive surface of a new upload,
   also through a relay that needs a login, and even if the upload is withdrawn first, which
   doesn't change the mail. A mail shows as sent only once the relay has accepted it.
7. A result stays on record, unchanged, with the file that it came from.
8. A result is saved only if it follows from the counts, times, half-life, and any efficiency, area
   and action level that are saved with it.
9. A form that's on record, and is still acceptable, gets that record again, with no new mail. A
   withdrawn upload doesn't count as its form's record.
10. A wipe is `within` only if its activity is at or under its action level, and its count could
    have detected that level.
11. Measuring never changes a wipe's status or its figures in counts, and every `over` wipe is
    flagged.
12. In a measured upload, every wipe has an efficiency, an area and an action level, and just the
    paired ones have a finding. In any other, none does.
13. A withdrawal always shows who made it, when and why, and is never changed or removed. It causes
    no mail.
14. Withdrawing one upload changes no other, and the ordinary list has every upload that isn't
    withdrawn.
15. No wipe of a new upload is cleared or `within` if its net count is more than three thresholds
    below zero. It's unpaired.
16. A relay that gives each reply within two minutes gets every mail that's owed.

## Other rules
- The threshold is Currie's critical level at 95%, and isn't decay-corrected. A late wipe is decided
  like any other.
- A background's date isn't checked.
- One wipe that was counted before it was collected refuses its whole file.
- The file is CSV, and the half-lives are those in src/nuclides.stet.
- `SMTP=log` stands in for the relay in rule 6.
- Several wipes may share a background. One that names a missing row, or another wipe, is unpaired,
  and so is one whose background has a counting time of zero. Ids are case-sensitive.
- An unpaired wipe's `reason` is the first that's true of `no_background`, `zero_counting_time`,
  `zero_background_time` and `background_too_high`.
- Headings may be in either case, and only the six that are read have to be unique. A blank row
  after the header is skipped.
- A row that can't be read, an id that's used twice, or a file with no wipes refuses the upload.
- So does a field that's unknown, sent twice, or for a wipe that isn't in the file. A blank field
  counts as not sent, and a blank cell as empty, whatever kind of spaces they have.
- Unpaired wipes need a nuclide and a collection time too.
- A plain decimal is digits with at most one point, so `.25` and `100.` are read. A sign is refused,
  and so is a seventh place, even if it's 0.
- The shared efficiency and action level serve a wipe whose own nuclide is the shared one in any
  case of letters. If the shared `nuclide` is missing or isn't listed, they serve no wipe. The
  shared area serves every wipe.
- A bad shared efficiency, area or action level is named before any wipe's missing one, and a wipe's
  missing efficiency before its missing action level.
- A line break is LF, CR LF or a lone CR. One in a cell refuses the upload even if its row is blank.
- `too_decayed` refuses an upload because a corrected count might not fit in a number. Its 900
  half-lives are measured to the middle of the count.
- A refusal names only the first problem. Wipes' times are checked in the file's order, and for each
  `counted_in_future` comes before `counted_before_collected` and `too_decayed`.
- The same file with the same surfaces, nuclides, times, efficiencies, areas and action levels is
  the same form, whoever sends it, and even if its figures would now differ. What counts is the
  value that each wipe gets. With any of those corrected, added or left out it's a separate record.
- A record from before unpaired wipes were mailed needs a mail only if it has a flagged wipe. If
  that mail is still waiting, it lists the unpaired wipes too.
- In a mail, a figure is written like 3.69e55 if it's a billion or more from zero before rounding,
  so a negative activity may be too. An unpaired wipe's counts are always written in full. An action
  level has two decimals like any figure, and a figure that rounds to zero has no sign.
- A mail is tried until the relay accepts it, and goes to the address that's set at that time. After
  a crash it may arrive twice.
- A try at a mail is dropped after six and a half minutes of waiting for a reply, or for the three
  replies to commands that are sent at once. The last reply, which confirms the mail, may take ten.
- Waiting for a relay holds up no request. A stop gives a try 5 s to finish, or 25 s if the relay
  has the whole mail.
- A file may have 1 MiB, 2,000 rows and 1,000 columns, and each token's holder may store 1 GiB in
  100,000 files. An id may have 64 bytes, a surface 200 and a file's name 255. A count is at most
  4,294,967,295, and a counting time at most 1,000,000 s, to the millisecond.
- A form may have 6 MiB in 12,006 parts, of which its fields' names and values may take 2 MiB.
- A withdrawal's reason is trimmed of every kind of Unicode space, and is refused if only zero-width
  spaces are left.
- A withdrawal's body is read as JSON whatever its content type, and is refused if it has any other
  key, or `reason` twice. A bad body is refused before the upload is looked for, even if that's
  already withdrawn. One over the server's 64 KiB gets 413.
- A withdrawn upload's file still counts toward its sender's quota.
