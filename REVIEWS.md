# Reviews

## 2027-01-08, at 6ecc041
**No bug found.**

### What was tried
- 9,000 random manifests, checked against a separate model. They mixed both kinds of index, of room
  and of page numbers with sealed documents, attachments and submission limits. All 6,337 plans were
  valid. Their indexes matched the model's byte for byte, and the public ones didn't change with the
  sealed documents left out. Trying every division confirmed the fewest parts and volumes in the
  4,243 smaller plans, and the 1,477 smaller refusals.
- Manifests that were cut short, doubled, nested, wrongly encoded, piped or reached by a link; the
  plan piped back in; repeated names; a dozen bad values of `attached_to`; the largest numbers;
  titles with control characters or the plan's own words; and a full or closed output.
- A million documents, volumes or breaks, and a 3 MB title. Each took under 2 s. An index of the
  series in each of 10,958 volumes took 95 s to print, but that's 28 GB of text.

### For the owner to decide
1. **Should a public attachment of a sealed paper be accepted without a warning?** With a sealed #1
   and a public #2 that has `"attached_to": 1`, the public index lists #2 with no "attached to"
   line, and the exit code is 0. The ticket gives every attachment that line, but it would reveal
   the sealed paper. This is the open question in NOTES.md.
2. **Should every bad `attached_to` name its document as the plan does?** With `"attached_to": null`
   on #3, the message is `line 37: "documents[2].attached_to": is null`. It has no title and counts
   from 0, so the clerk may change #2, above all if the manifest is on one line. The same goes for
   0, a fraction or a string. A number that isn't earlier does get `#3` and the title.
3. **Should a title with a control character be refused?** A pasted `"Exhibit A\tLease"` goes into
   the ready-to-file index with U+FFFD for the tab, and no warning. The direction marks U+200E,
   U+200F and U+061C are silently dropped, which can reorder a title in Hebrew or Arabic.
4. **Should `--indexes` be refused if it's given twice?** The last one wins, so
   `--indexes public --indexes sealed` prints the sealed indexes, headed SEALED.
5. **Should `--indexes public` keep sealed titles out of its messages?** If a sealed document is too
   large, or its title too long, standard error has that title, as NOTES.md says. A script that
   publishes both streams without checking the exit code would reveal it.

## 2027-01-08, at 495ee0c
**No bug found.** This second review looked where the first didn't. The five questions above are
still open.

### What was tried
- The fewest volumes, and the choice among ties, on longer records: 1,500 random ones of 10 to 40
  documents and up to 905 pages, with both kinds of index, room by lines, and attachments. A separate
  search for the best division gave the very same breaks in all 1,436 plans, and refused the other 64.
- Every Unicode character in a printed index, both raw and escaped in the manifest. Apart from
  control characters and direction marks, just U+2028, U+2029 and 128 private-use characters change,
  all to U+FFFD. 32,000 titles in mixed scripts wrapped as a model does, at widths up to the largest.
- About 80 odd spellings of numbers, names and values, such as `7.7e1`, an escaped second `sealed`
  and a smuggled `title_lines`. None was misread. The line number of a mistake was right at each
  value of a manifest, also with a byte-order mark and CRLF. With CR alone, it's always line 1.
- About 30 command lines. No mistyped `--indexes` fell back to the plan, with its sealed titles.
- Slow non-blocking pipes, a terminal, closed streams, signals during output, and a file-size limit
  one byte short. Output that was cut short never came with exit code 0.
- An index of the series on either side of the point where it outgrows the volumes, a chain of
  500,000 attachments, 20 million pages, and a mistake after 500,000 documents. Each took under 1 s.

### For the owner to decide
6. **Should a refusal say so when the index is what doesn't fit?** Take a limit of 8 pages, a cover
   of 1, an index of the series with 2 entries a page, a Complaint of 1 page, and a Transcript of 30
   with `break_anywhere`. The refusal is right, but it begins `#1 Complaint doesn't fit in a volume,
   and has no permitted break`. It's the transcript's splits that make the index too long, and no
   change to the complaint would help. The figures that follow are true, and NOTES.md allows this.
7. **Should a plan save a submission when that costs no volume and no split?** Take volumes of 10
   pages, submissions of 16, a page each for the cover and index, and documents of 8, 4, 2, 6 and 4
   pages. The plan has volumes of 10, 8, 8 and 6 pages, in three submissions. With #3 in volume 3,
   they'd be 10, 6, 10 and 6, in two. NOTES.md says that volumes aren't made smaller to save a
   submission, but its reason, that fewer volumes come first, doesn't apply here.
8. **Should `--help` exit with 3 if it can't be written?** `--help > /dev/full` says that it couldn't
   write, and exits with 101. README.md gives 3 for lost output, though it proves that only once the
   command line has been read. A lost plan or index does give 3.
