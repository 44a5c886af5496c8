# Court Filing Volume Planner

A command that divides a long court record into volumes and submissions under page and size limits,
with room for a cover and an index in every volume. It prints the assembly plan, and the volume and
page where each document begins, or else the indexes, ready to file. It reads only the manifest, and
never the documents themselves.

    stet build -o tmp/volumes
    tmp/volumes examples/appeal.json
    tmp/volumes - < examples/appeal.json

That prints [examples/appeal.txt](examples/appeal.txt), which has this for each volume:

    Public volume 1: 11 pages, 366,000 bytes
      Pages    Bytes  Contents
          1   40,000  Cover
          2   15,000  Index, 2 entries
        3-5  131,000  #1 Complaint
       6-11  180,000  #3 Trial transcript (pages 1-6 of 14)

Don't publish the plan. Its last section names any sealed documents, and gaps in its public
documents' numbers show where they fall.
**Messages on standard error are for the clerk alone too.** They may name a sealed document, even
with `--indexes public`.

The exit code is 0 for a plan or indexes, 1 if either series can't be divided to fit, 2 for a
mistake in the manifest or the command line, and 3 if the output couldn't be written.

## The manifest

```json
{
  "volume_limit": {"pages": 300, "bytes": 25000000},
  "submission_limit": {"bytes": 100000000, "volumes": 5},
  "cover": {"pages": 1, "bytes": 40000},
  "index": {"lists": "volume", "entries_per_page": 25, "bytes_per_page": 15000},
  "documents": [
    {"title": "Complaint", "sealed": false, "page_bytes": [52000, 48000], "break_after": [1]},
    {"title": "Medical records", "sealed": true, "page_bytes": [410000], "break_anywhere": true}
  ]
}
```

| Name | Meaning |
|-|-|
| `volume_limit` | The most `pages`, `bytes` or both that a volume may have. |
| `submission_limit` | Optional. The most `pages`, `bytes` or `volumes` in one submission. |
| `cover` | The size of each volume's cover. |
| `index` | Each document, or each part of a split one, takes one entry. With `"lists": "volume"` an index lists its own volume. With `"series"` it lists the whole public or sealed series, so each split lengthens every index. |
| `index.entries_per_page` | Every entry takes the same room, whatever its title. Such an index can't be printed. |
| `index.lines_per_page`, `index.title_width` | Both, in place of `entries_per_page`. Each entry takes just the lines that are printed for it. |
| `page_numbers` | Optional. With `"volume"`, the default, each volume's pages are numbered from 1. With `"series"`, they run on through the public or the sealed volumes. |
| `documents` | In the record's order. Each needs a `title`, `sealed`, and the size of each page in `page_bytes`. |
| `break_after` | Optional. The document's own pages, counted from 1, after which it may be split. |
| `break_anywhere` | Optional, in place of `break_after`. With neither, the document is never split. |
| `attached_to` | Optional. The number of the earlier document that it came with, so 3 for #3. The plan's list of beginnings then has `(attached to #3)` after its title. |

Every number is a whole number, at least 1. A name that's unknown or repeated is refused. The plan
adds up the sizes that you give, so leave a margin if merging files makes them larger.

A document's number is its place in the manifest, counting sealed ones. A message about a mistake
gives a JSON path, which counts from 0, so **`documents[2]` is #3.**

Each tab, line feed and carriage return in a title (`\t`, `\n` and `\r` in JSON) counts as one
space. In the plan and the indexes, other control characters become U+FFFD. Direction marks are
dropped (U+200E, U+200F and U+061C) or replaced by U+FFFD (embeddings, overrides and isolates).

## The indexes
If the manifest gives `lines_per_page` and `title_width`, `--indexes public` or `--indexes sealed`
prints every index page of that series in place of the plan, with a form feed between pages:

    Public volume 2, index page 1 of 1
      Volume  Page  Document
           2     3  Trial transcript
                    (pages 6-14 of 14)
           2    12  Exhibit A
                    (attached to Public volume 1, page 6)

A title is wrapped at spaces to `title_width` code points, and a longer word is cut. It has to take
fewer lines than `lines_per_page`, since each part of a split document has one more. An entry is
never divided between pages, and the two headings don't count as lines. The public indexes show
nothing of the sealed documents, so they can be published. Giving `--indexes` more than once is a
mistake, even with the same value.

Each entry of an attachment ends with a line that says where its paper begins. That line is never
wrapped, and counts as one of the title's. The two documents needn't share a volume or a series. But
**a public document that's attached to a sealed paper has no such line,** and no room for one, since
that would publish something of the sealed paper. There's no warning, and only the plan shows that
attachment.

## How it chooses
Each document is split into as few parts as possible. Among those plans, it takes one with the
fewest volumes. It then fills each submission in turn. A plan may not have the fewest submissions,
since breaks aren't moved to save one, even where that would cost no volume and no split.

With an index of the series, it splits the documents again whenever splits lengthen the index. So at
worst, the time is the record's pages times the index's. A million pages take about 1 s if the index
grows by 400 pages, one at a time. A record of 20,000 documents that's contrived to do that 20,000
times takes about 7 s. Indexes are written a volume at a time, and 400 MB of them take under 2 s.

## What's proved
The proofs start once the manifest has been read and its titles wrapped. They cover what goes into
each table of the plan or an index, but not the library that lines it up, which is assumed to finish.

**Every plan,** in the terms of [src/rules.stet](src/rules.stet):
- Every page appears exactly once, in order within its public or sealed series.
- A sealed page is never in a public volume, nor a public page in a sealed one.
- Each volume fits the limits with its cover and index included, and the index has just the pages
  that its entries fill.
- A document that fits in one volume is never split. No other way to file the series has any
  document in fewer parts, or a shorter index of the series. So a document is only split if no plan
  could keep it whole.
- A document is only split at a permitted break.
- Every volume is in exactly one submission, in order, and each submission fits its limits. A new
  one is only begun if the next volume doesn't fit in the last.
- The list of beginnings has each document of the series once, in order, with the volume and page
  that hold its first page, with either kind of page numbers. An attachment has its paper's number.

**A refusal,** with exit code 1:
- There's no way to file the record.
- If the cover and index that it reports leave no room for even one page of one byte, the message
  says so, and names their series and no document.
- Otherwise it names pages that have no permitted break between them, and don't fit beside the cover
  and the index. Either way, the size and the limit that it gives are true.
- It doesn't overstate the index. Splitting the documents some other way, until each part fits or
  has no break left, wouldn't give a shorter one.

**Each printed index:**
- It has exactly the pages that the plan reserves for it. None is empty or has too many lines, and a
  new one is only begun if the next entry doesn't fit on the last.
- It lists each part that it covers once, in order, with the volume and page that hold the part's
  first page. So a public index lists no sealed document.
- Each entry of an attachment ends with an "attached to" line, unless it's public and its paper is
  sealed. That line gives the series, volume and page that hold the paper's first page.
- A public index never gives a sealed paper's volume or page. That sealed documents have no other
  effect on it, such as moving a public one to the next volume, is only tested.

**The printing,** in the terms of [src/wording.stet](src/wording.stet):
- Apart from the help, all that's sent to standard output is one whole plan, or the index of
  each volume of the chosen series, in order.
- Once the command line has been read, the exit code says what happened: 0 if all the output was
  written, 1 if the record can't be filed, and 2 if the manifest wasn't accepted or `--indexes` was
  used with `entries_per_page`.
- The exit code is 3 just if writing failed, whether of the plan, the indexes or the help.
- A volume that has a sealed page is headed SEALED, and is in a SEALED submission and section.
- Every number in a heading or a table is the plan's, and the plan gives each document's own title.

**Planning ends,** with any kind of index. It can't crash, unless memory runs out or a total
overflows. The totals are checked at run time. By a hand calculation, not a proof, none can overflow
on a record of fewer than a billion pages.

## What's only tested
- The plan has the fewest volumes. It's compared with a model that tries every division of records
  of up to 9 pages. A second model checks the counts of parts and volumes on records of up to about
  200 pages, including those where one split forces the next. Both try an index of the volume and of
  the series, with room by entries and by lines, and with and without attachments.
- An index entry shows its own document's title, wrapped to `title_width`. Where the lines break is
  compared with a model. The wrapping itself is proved to make no line too wide, and to keep every
  character but spaces, in order. That it's given the right title and width isn't proved.
- Reading the manifest, and refusing one that has a mistake. It's proved that in one that's
  accepted, every `attached_to` is the number of an earlier document.
- The message for a bad `attached_to` gives its document's number and title.
- Reading the command line, refusing one that has `--indexes` twice, and the help's text.
- A title's tabs and line breaks give the same plan, indexes and messages as spaces would.
- Lining up a table's columns and replacing the control characters in a title. Tests assemble
  generated records from the printed plan, and a script does so for a million pages. Planning that
  takes about a tenth of a second.
- A refusal's message reaches standard error, and printing finishes without a crash.
- The public section doesn't depend on a sealed document's title or size.
- The public indexes are the same, byte for byte, with the sealed documents left out, along with any
  `attached_to` that names one.
- The indexes' finished text agrees with the printed plan. A script types them again from the plan
  of a million pages.
