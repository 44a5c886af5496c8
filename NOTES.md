# Notes

## Open questions
- **What does a volume's index list?** SPEC.md says only that indexes grow as documents split.
  Some courts want each volume to list its own contents, and others want every volume to list the
  whole series. The manifest has to say which, and there's no default.
- **Does a document "fit in one volume" if other documents' splits crowd it out?** With an index of
  the series, it fits if any way to file the series keeps it whole.
- **Can part of a document be sealed?** Here a sealed item is a whole document. A document that's
  sealed in part has to be listed as several. The public series has no slip sheet or index entry
  for a sealed document, unless the clerk lists a slip sheet as a public document.
- **Is an exhibit a document?** Here it is. An exhibit that's listed inside a larger document is
  kept whole by permitting breaks only between exhibits.
- **What limits a submission?** Here it's any of bytes, pages and a number of volumes. Public and
  sealed volumes never share one.
- **Which matters more, fewer volumes or fewer submissions?** Here it's volumes, which aren't made
  smaller to save a submission. With limits of 300 pages a volume and 500 a submission, 15 documents
  of 99 pages take 5 volumes in 5 submissions, though 6 volumes would go in 3.
- **Will the public section be published?** Here the plan is for the clerk alone. The gaps in the
  public section's document numbers show where sealed documents fall, and a refusal can name one.
  To publish it, each series would need its own numbers.

## Rules that must always hold
1. Every page appears exactly once, in order within its public or sealed series.
2. A sealed page never enters a public volume or a public submission.
3. Every volume fits the court's limits with its cover and index included, and so does every
   submission.
4. A document that fits in one volume is never split.
5. A document is only split where I permitted a break.
6. The volume and page that are printed for a document are where I'll find its first page.
7. I'm only told that a record can't be filed if there's no way to divide it.

## Other rules
- Documents are never reordered to fill a volume.
- Keeping documents in fewer parts comes before using fewer volumes. A document that has to be split
  begins in a partly filled volume only if that costs it no extra part. Its earlier parts are as
  long as they can be.
- A volume also has to fit in one submission, so the lower of the two limits applies to it.
- A limit's `pages`, `bytes` or `volumes` may be `null`, which sets no limit, like leaving it out.
- Each series numbers its volumes and its submissions from 1. Each volume numbers its pages from 1,
  starting with the cover, and then the index.
- A document's number (#3) is its place in the manifest, counting sealed ones. Titles may repeat.
  In a message about the manifest's own text, `documents[2]` counts from 0, as JSON does.
- Every index entry takes the same room, however long its title, and a partly filled index page
  costs as many bytes as a full one.
- A series with no documents has no volumes, and no section in the plan. A manifest with no
  documents, a document with no pages, and a title of only spaces or invisible marks are refused.
- `break_after` may be in any order, and may name the last page, which changes nothing.
- If the record can't be divided, no plan is printed for either series. The message names the first
  pages that were found not to fit, looking at the public series first. It does so even if the cover
  and index alone are over the limit.
- A control character in a title is shown in the plan as U+FFFD.
