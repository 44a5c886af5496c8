# Reviews

## 2027-01-08, at 6ecc041
**No bug found.**

### What was tried
- 9,000 random manifests, checked against a separate model. They mixed both kinds of index, of room
  and of page numbers with sealed documents, attachments and submission limits. All 6,337 plans were
  valid. Their indexes matched the model's byte for byte, and the public ones didn't change with the
  sealed documents left out. Trying every division confirmed the fewest parts and volumes in the
  4,243 smaller plans, and the 1,477 smaller refusals.
- Manifests that were cut short, doubled, nested, wrongly encoded, piped or reached by a link; the
  plan piped back in; repeated names; a dozen bad values of `attached_to`; the largest numbers;
  titles with control characters or the plan's own words; and a full or closed output.
- A million documents, volumes or breaks, and a 3 MB title. Each took under 2 s. An index of the
  series in each of 10,958 volumes took 95 s to print, but that's 28 GB of text.

### For the owner to decide
1. **Should a public attachment of a sealed paper be accepted without a warning?** With a sealed #1
   and a public #2 that has `"attached_to": 1`, the public index lists #2 with no "attached to"
   line, and the exit code is 0. The ticket gives every attachment that line, but it would reveal
   the sealed paper. This is the open question in NOTES.md.
2. **Should every bad `attached_to` name its document as the plan does?** With `"attached_to": null`
   on #3, the message is `line 37: "documents[2].attached_to": is null`. It has no title and counts
   from 0, so the clerk may change #2, above all if the manifest is on one line. The same goes for
   0, a fraction or a string. A number that isn't earlier does get `#3` and the title.
3. **Should a title with a control character be refused?** A pasted `"Exhibit A\tLease"` goes into
   the ready-to-file index with U+FFFD for the tab, and no warning. The direction marks U+200E,
   U+200F and U+061C are silently dropped, which can reorder a title in Hebrew or Arabic.
4. **Should `--indexes` be refused if it's given twice?** The last one wins, so
   `--indexes public --indexes sealed` prints the sealed indexes, headed SEALED.
5. **Should `--indexes public` keep sealed titles out of its messages?** If a sealed document is too
   large, or its title too long, standard error has that title, as NOTES.md says. A script that
   publishes both streams without checking the exit code would reveal it.
