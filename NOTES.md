# Notes

## Rules that must always hold
1. Every page appears exactly once, in order within its public or sealed series.
2. Nothing sealed is made public. A sealed page never enters a public volume or submission, the
   public indexes are the same as if the manifest had no sealed documents, and a command line that
   has `--indexes public` never prints a sealed index.
3. Every volume fits the court's limits with its cover and index included, and so does every
   submission.
4. A document that fits in one volume is never split, and any other is only split where the clerk
   permitted a break.
5. A volume and page that are printed for a document, a part or a paper are where its first page is
   found, whether they're in the plan, an index entry or an "attached to" line.
6. A printed index lists each part that it covers once, in order, on exactly the pages that the plan
   reserves for it. None of those pages has too many lines.
7. A record is only refused if there's no way to divide it. The refusal's figures are true, and it
   names a document only if the cover and index that it reports leave some room.
8. A title with tabs or line breaks gives the same plan and indexes as one with a space for each
   tab, line feed and carriage return.

## Other rules
The manifest:
- A sealed item is a whole document, so one that's sealed in part has to be listed as several. The
  public series has no slip sheet for it, unless the clerk lists one as a public document.
- An exhibit is a document. One that's listed inside a larger document is kept whole by permitting
  breaks only between exhibits.
- A limit's `pages`, `bytes` or `volumes` may be `null`, which is like leaving it out.
  `entries_per_page`, `lines_per_page`, `title_width` and `page_numbers` can't be `null`.
- `break_after` may be in any order, and may name the last page, which changes nothing.
- Titles may repeat.

Mistakes:
- A manifest with no documents, a document with no pages, and a title of only spaces or invisible
  marks are mistakes.
- A title that takes too many lines is a mistake even if its document is never split, or is in the
  series that isn't being printed.
- If an `attached_to` can't be read, and a title can't be either or the text isn't JSON, that second
  mistake is the one reported.

The plan:
- A volume also has to fit in one submission, so the lower of the two limits applies to it.
- A document that has to be split begins in a partly filled volume only if that costs it no extra
  part. Its earlier parts are as long as they can be.
- Each series numbers its volumes and its submissions from 1. One with no documents has no volumes,
  no section in the plan and no indexes.
- If the record can't be divided, no plan or index is printed for either series. The refusal is
  about the first pages that were found not to fit, looking at the public series first.

The indexes:
- A partly filled index page costs as many bytes as a full one.
- A title is wrapped before its control characters become U+FFFD. A form feed or a no-break space
  doesn't part words, and a combining or invisible mark counts as a character.
