# Court Filing Volume Planner

An electronic filing system rejects a court record that's too large, so a clerk has to divide it.
This command works out how. It divides the record into *volumes* that fit the court's limits on
pages and bytes, each with room for a cover and an index. It then groups the volumes into
*submissions*, which are filed one at a time. Public and sealed documents form two separate
*series*, and never share a volume or a submission.

You describe the record in a JSON file, the *manifest*. The command reads only that, and never the
documents themselves. It prints a plan for assembling the volumes, or else their indexes.

## Making a plan
Build the command from this folder:

    stet build -o tmp/volumes

A manifest gives the court's limits, the sizes of a cover and an index, and the documents in order,
with the size of each page in bytes. This one is [examples/motion.json](examples/motion.json):

```json
{
  "volume_limit": {"pages": 8, "bytes": 2000000},
  "cover": {"pages": 1, "bytes": 40000},
  "index": {"lists": "volume", "lines_per_page": 30, "title_width": 20, "bytes_per_page": 15000},
  "documents": [
    {"title": "Motion for summary judgment", "sealed": false, "page_bytes": [52000, 48000]},
    {
      "title": "Deposition",
      "sealed": false,
      "page_bytes": [30000, 30000, 30000, 30000, 30000, 30000, 30000],
      "break_after": [3, 5]
    },
    {"title": "Exhibit A", "sealed": false, "page_bytes": [90000], "attached_to": 1},
    {"title": "Medical records", "sealed": true, "page_bytes": [410000, 395000]}
  ]
}
```

Name the manifest, or give `-` to read it from standard input:

    tmp/volumes examples/motion.json
    tmp/volumes - < examples/motion.json

Either prints this plan:

    == Public series: 2 volumes in 1 submission ==

    -- Public submission 1: volumes 1-2, 14 pages, 510,000 bytes --

    Public volume 1: 7 pages, 245,000 bytes
      Pages    Bytes  Contents
          1   40,000  Cover
          2   15,000  Index, 2 entries
        3-4  100,000  #1 Motion for summary judgment
        5-7   90,000  #2 Deposition (pages 1-3 of 7)

    Public volume 2: 7 pages, 265,000 bytes
      Pages    Bytes  Contents
          1   40,000  Cover
          2   15,000  Index, 2 entries
        3-6  120,000  #2 Deposition (pages 4-7 of 7)
          7   90,000  #3 Exhibit A

    Where each public document begins
      Volume  Page  Document
           1     3  #1 Motion for summary judgment
           1     5  #2 Deposition
           2     7  #3 Exhibit A (attached to #1)

    == SEALED series: 1 volume in 1 submission ==

    -- SEALED submission 1: volume 1, 4 pages, 860,000 bytes --

    SEALED volume 1: 4 pages, 860,000 bytes
      Pages    Bytes  Contents
          1   40,000  Cover
          2   15,000  Index, 1 entry
        3-4  805,000  #4 Medical records

    Where each sealed document begins
      Volume  Page  Document
           1     3  #4 Medical records

A document's number, such as #2, is its place in the manifest, counting sealed ones. The deposition
is too long for one volume, so it's split at a permitted break. What a volume holds of a document is
called a *part*, so the deposition has two parts, and each other document has one. Exhibit A is an
*attachment*, and the document that it came with, the motion, is its *paper*.

**Don't publish the plan.** Its last section names any sealed documents, and gaps in the public
documents' numbers show where they fall.

## Printing the indexes
With `--indexes public` or `--indexes sealed`, the command prints every index page of that series in
place of the plan, ready to file:

    tmp/volumes --indexes public examples/motion.json

That prints these two pages, with a form feed between them:

    Public volume 1, index page 1 of 1
      Volume  Page  Document
           1     3  Motion for summary
                    judgment
           1     5  Deposition
                    (pages 1-3 of 7)
    Public volume 2, index page 1 of 1
      Volume  Page  Document
           2     3  Deposition
                    (pages 4-7 of 7)
           2     7  Exhibit A
                    (attached to Public volume 1, page 3)

Each part has one entry. It has the document's title, then a line for its pages if the document is
split, and for an attachment, a line that says where its paper's first page is. The two documents
needn't share a volume or a series.

The public indexes show nothing of the sealed documents, so they can be published. For that reason,
**a public document that's attached to a sealed paper has no "attached to" line,** and none is
counted for it. There's no warning, and only the plan shows that attachment.

## Writing a manifest
A name is required unless this table calls it optional.

| Name | Meaning |
|-|-|
| `volume_limit` | It gives the most `pages`, `bytes` or both that a volume may have. |
| `submission_limit` (optional) | It gives the most `pages`, `bytes` or `volumes` in one submission, or several of those. |
| `cover` | It gives the `pages` and `bytes` of each volume's cover. |
| `index.lists` | With `"volume"`, an index lists its own volume. With `"series"`, it lists the whole public or sealed series, so each split lengthens every index. |
| `index.bytes_per_page` | This is the size of one index page. |
| `index.lines_per_page`, `index.title_width` | An index page holds this many lines, and titles are wrapped to this width. Each entry takes just the lines that are printed for it. |
| `index.entries_per_page` (in place of those two) | Every entry takes the same room, whatever its title. The plan reserves that room, but `--indexes` can't print such an index. |
| `page_numbers` (optional) | With `"volume"`, the default, each volume's pages are numbered from 1, starting with its cover and then its index. With `"series"`, they run on through the public or the sealed volumes. |
| `documents` | These are in the record's order. Each needs a `title`, `sealed` as true or false, and the size of each page in `page_bytes`. |
| A document's `break_after` (optional) | It lists the document's own pages, counted from 1, after which it may be split. |
| A document's `break_anywhere` (optional) | If this is true, in place of `break_after`, it may be split after any page. With neither, it's never split. |
| A document's `attached_to` (optional) | This is the number of its paper, which has to be an earlier document. Write 3 for #3. |

[examples/appeal.json](examples/appeal.json) uses `submission_limit` and `entries_per_page`, and its
plan is [examples/appeal.txt](examples/appeal.txt).

Every number is a whole number, at least 1. A name that's unknown or repeated is a mistake. The plan
adds up the sizes that you give, so leave a margin if merging files makes them larger.

In an index, a title is wrapped at spaces to `title_width` code points, and a longer word is cut. An
"attached to" line is never wrapped, and counts as one of the title's. A title has to take fewer
lines than `lines_per_page`, since each part of a split document has one more. An entry is never
divided between pages, and a page's two headings don't count as lines.

Each tab, line feed and carriage return in a title (`\t`, `\n` and `\r` in JSON) counts as one
space. In the plan and the indexes, other control characters become U+FFFD. Direction marks are
dropped (U+200E, U+200F and U+061C) or replaced by U+FFFD (embeddings, overrides and isolates).

## When something goes wrong
The command says why on standard error, and its exit code tells what happened.

| Exit code | Meaning |
|-|-|
| 0 | The plan, the indexes or the help was printed. |
| 1 | This is a *refusal*: one of the series can't be divided to fit. |
| 2 | There's a *mistake* in the manifest or the command line. Giving `--indexes` twice is one, even with the same value. |
| 3 | The output couldn't be written. |

A bad name or value in the manifest is given by its JSON path. With `"sealed": null` on Exhibit A
above, the message is:

    volumes: line 13: "documents[2].sealed": is null

A path counts from 0, so **`documents[2]` is #3.** A message about an `attached_to`, or about a
title that's too long, also gives the document's number and title.

**Messages are for the clerk alone.** They may name a sealed document, even with `--indexes public`.

## How it chooses
Documents are never reordered, and each is split into as few parts as possible. Among those plans,
the command takes one with the fewest volumes. It then fills each submission in turn. A plan may not
have the fewest submissions, since breaks aren't moved to save one, even where that would cost no
volume and no split.

Planning a million pages usually takes about a tenth of a second.

With an index of the series, it splits the documents again whenever splits lengthen the index. So at
worst, the time is the record's pages times the index's. A million pages take about 1 s if the index
grows by 400 pages, one at a time. A record of 20,000 documents that's contrived to do that 20,000
times takes about 7 s. Indexes are written a volume at a time, and 400 MB of them take under 2 s.

## What's proved
`stet prove` checks these statements for every input. They cover what goes into each table of the
plan or an index, but not the library that lines it up, which is assumed to finish.

**A manifest,** once its JSON has been read:
- If it's accepted, every `attached_to` is the number of an earlier document.
- Wrapping makes no line wider than it's asked to, and keeps every character but spaces, in order.
  That it's given the right title and width is only tested.

**Every plan,** in the terms of [src/rules.stet](src/rules.stet):
- Every page appears exactly once, in order within its public or sealed series.
- A sealed page is never in a public volume, nor a public page in a sealed one.
- Each volume fits the limits with its cover and index included, and the index has just the pages
  that its entries fill.
- A document that fits in one volume is never split. No other way to file the series has any
  document in fewer parts, or a shorter index of the series. So a document is only split if no plan
  could keep it whole.
- A document is only split at a permitted break.
- Every volume is in exactly one submission, in order, and each submission fits its limits. A new
  one is only begun if the next volume doesn't fit in the last.
- The list of beginnings has each document of the series once, in order, with the volume and page
  that hold its first page, with either kind of page numbers. An attachment has its paper's number.

**A refusal,** with exit code 1:
- There's no way to file the record.
- If the cover and index that it reports leave no room for even one page of one byte, the message
  says so, and names their series and no document.
- Otherwise it names pages that have no permitted break between them, and don't fit beside the cover
  and the index. Either way, the size and the limit that it gives are true.
- It doesn't overstate the index. Splitting the documents some other way, until each part fits or
  has no break left, wouldn't give a shorter one.

**Each printed index:**
- It has exactly the pages that the plan reserves for it. None is empty or has too many lines, and a
  new one is only begun if the next entry doesn't fit on the last.
- It lists each part that it covers once, in order, with the volume and page that hold the part's
  first page. So a public index lists no sealed document.
- Each entry of an attachment ends with an "attached to" line, unless it's public and its paper is
  sealed. That line gives the series, volume and page that hold the paper's first page.
- A public index never gives a sealed paper's volume or page.

**The printing,** in the terms of [src/wording.stet](src/wording.stet):
- Apart from the help, all that's sent to standard output is one whole plan, or the index of each
  volume of the chosen series, in order.
- Once the command line has been read, the exit code says what happened: 0 if all the output was
  written, 1 if the record can't be filed, and 2 if the manifest wasn't accepted or `--indexes` was
  used with `entries_per_page`.
- The exit code is 3 just if writing failed, whether of the plan, the indexes or the help.
- A volume that has a sealed page is headed SEALED, and is in a SEALED submission and section.
- Every number in a heading or a table is the plan's, and the plan gives each document's own title.

**Planning ends,** with any kind of index. It can't crash, unless memory runs out or a total
overflows. The totals are checked at run time. By a hand calculation, not a proof, none can overflow
on a record of fewer than a billion pages.

## What's only tested
`stet test --scripts` tries these on chosen and generated inputs.
- The plan has the fewest volumes. It's compared with a model that tries every division of records
  of up to 9 pages. A second model checks the counts of parts and volumes on records of up to about
  200 pages, including those where one split forces the next. Both try an index of the volume and of
  the series, with room by entries and by lines, and with and without attachments.
- Sealed documents have no effect on the public indexes, such as moving a public document to the
  next volume. Those indexes are the same, byte for byte, with the sealed documents left out, along
  with any `attached_to` that names one.
- The plan's public section doesn't depend on a sealed document's title or size.
- An index entry shows its own document's title, wrapped to the manifest's `title_width`. Where the
  lines break is compared with a model.
- The manifest is read as it's written, and a mistake in it gets the right message.
- The command line is read correctly, `--indexes` can't be given twice, and the help has its text.
- A title's tabs and line breaks give the same plan, indexes and messages as spaces would.
- A table's columns line up, and the control characters in a title are replaced. Tests assemble
  generated records from the printed plan, and a script does so for a million pages.
- The indexes' finished text agrees with the printed plan. A script types them again from the plan
  of a million pages.
- A refusal's message reaches standard error, and printing finishes without a crash.

## Finding your way in the code
[NOTES.md](NOTES.md) has the rules that must always hold, and the finer points. In src/, main.stet
runs these steps in order:
1. reading.stet makes the types in manifest.stet, with the help of decoding.stet and wrapping.stet.
   mistakes.stet words whatever is wrong.
2. plan.stet divides the record, by splitting.stet, volumes.stet and submissions.stet. indexing.stet
   fits an index into pages.
3. plan_report.stet, index_report.stet or refusal_report.stet writes the answer. paging.stet and
   papers.stet find where each part and paper begins.

rules.stet and wording.stet define the claims' terms, and src/proofs/ has the lemmas. Those terms
and the tests' models repeat the code on purpose, so that one slip can't change both. A module's
tests are beside it, and src/command_tests/ runs the whole command, with a file for each subject.
