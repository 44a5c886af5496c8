# Notes

## Open questions
- Should a mistake in a document's other names also give the document as the plan does? With
  `"sealed": null` on #3, the message has only `"documents[2].sealed"` and a line number, which
  could send the clerk to #2. For now it doesn't, since that was only asked for `attached_to`.

## Rules that must always hold
1. Every page appears exactly once, in order within its public or sealed series.
2. A sealed page never enters a public volume or a public submission.
3. Every volume fits the court's limits with its cover and index included, and so does every
   submission.
4. A document that fits in one volume is never split.
5. A document is only split where I permitted a break.
6. The volume and page that are printed for a document are where I'll find its first page.
7. I'm only told that a record can't be filed if there's no way to divide it.
8. Each printed index has exactly the pages that the plan reserves for it, and none has too many
   lines.
9. An index lists each part that it covers once, in order, with the volume and page where I'll find
   it.
10. Printed public indexes are the same as if the manifest had no sealed documents.
11. The volume and page in an "attached to" line are where I'll find that paper's first page.
12. A title with tabs or line breaks gives the same plan and indexes as if I'd typed a space for
    each tab, line feed and carriage return.
13. A command line that has `--indexes public` never prints a sealed index.
14. A refusal's figures are true, and it names a document only if the cover and index that it
    reports leave some room.

## Other rules
- The manifest has to say whether an index lists its own volume or its series. There's no default.
- With an index of the series, a document "fits in one volume" if any way to file the series keeps
  it whole.
- A sealed item is a whole document, so one that's sealed in part has to be listed as several. The
  public series has no slip sheet or index entry for it, unless the clerk lists a slip sheet as a
  public document.
- An exhibit is a document. One that's listed inside a larger document is kept whole by permitting
  breaks only between exhibits.
- A submission is limited by any of bytes, pages and a number of volumes. Public and sealed volumes
  never share one.
- Breaks aren't moved to save a submission, even where that would cost no volume and no split.
- The plan is for the clerk alone: gaps in its document numbers show where sealed documents fall,
  and a refusal or a mistake's message can name one, even with `--indexes public`. The public
  indexes are published.
- Documents are never reordered to fill a volume.
- Keeping documents in fewer parts comes before using fewer volumes. A document that has to be split
  begins in a partly filled volume only if that costs it no extra part. Its earlier parts are as
  long as they can be.
- A volume also has to fit in one submission, so the lower of the two limits applies to it.
- A limit's `pages`, `bytes` or `volumes` may be `null`, which sets no limit, like leaving it out.
- Each series numbers its volumes and its submissions from 1. A volume's page numbers start with its
  cover, and then its index. They start at 1 unless `page_numbers` is `"series"`.
- A document's number (#3) is its place in the manifest, counting sealed ones. Titles may repeat.
  In a message about the manifest's own text, `documents[2]` counts from 0, as JSON does. One about
  an `attached_to` also gives the document as the plan does: `#3 Exhibit B`. If a title can't be
  read either, or the text isn't JSON, that mistake is reported instead.
- With `entries_per_page`, every index entry takes the same room, however long its title. With
  `lines_per_page`, it takes its wrapped title's lines, one more for a part of a split document, and
  one more for an "attached to" line. A partly filled index page costs as many bytes as a full one.
- A title that takes `lines_per_page` lines or more, counting any "attached to" line, is a mistake,
  even if its document is never split, or is in the series that isn't being printed.
- A paper may be in the other series from its attachment. If the paper is split, the "attached to"
  line points to its first part.
- A public document that's attached to a sealed paper has no "attached to" line, no room for one,
  none counted against its title, and no warning. The plan still says `(attached to #3)`.
- A title is wrapped before its other control characters become U+FFFD. So a form feed or a no-break
  space doesn't part words, and a combining or invisible mark counts as a character.
- `entries_per_page`, `lines_per_page`, `title_width` and `page_numbers` can't be `null`.
- A series with no documents has no volumes, and no section in the plan. A manifest with no
  documents, a document with no pages, and a title of only spaces or invisible marks are refused.
- `break_after` may be in any order, and may name the last page, which changes nothing.
- If the record can't be divided, no plan or index is printed for either series. The message names
  the first pages that were found not to fit, looking at the public series first. But if the cover
  and index alone reach a limit in pages or bytes, it gives their size and names just the series.
