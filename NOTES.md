# Notes

## Open questions
- **Should the threshold be decay-corrected too?** SPEC.md compares the corrected net count with a
  threshold from the background alone, so it isn't. That errs toward flagging: the correction also
  multiplies counting noise, so a clean wipe that's counted several half-lives late is flagged up to
  half of the time.
- **Should a wipe that's counted very late be cleared at all?** After many half-lives nothing is
  left to count, however dirty the surface was. SPEC.md sets no deadline, so such a wipe is decided
  like any other, and its result shows the decay factor.
- **Does a wipe that was counted before it was collected refuse its whole file?** It does here,
  since SPEC.md also says that each wipe in a file ends up flagged, cleared or unpaired.
- **Which threshold, and which file format?** SPEC.md names neither. The threshold is Currie's
  critical level at 95%, which is 0 for a background of no counts. The file is CSV.

## Rules that must always hold
1. A surface is flagged when its wipe's decay-corrected net count exceeds the threshold from that
   wipe's own background, and only then.
2. Decay correction never lowers a count.
3. A wipe that was counted before it was collected is refused.
4. A wipe with no background, or a counting time of zero, is unpaired: never flagged or cleared.
5. Each wipe in the file gets one result: flagged, cleared or unpaired.
6. The safety officer is mailed every flagged surface.
7. A result stays on record, unchanged, with the file that it came from.
