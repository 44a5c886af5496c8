// Indexes whose room goes by lines: the pages that the plan reserves, and those that are printed.
import server/scenarios { CommandResult }
import ../main { indexes_of, plan_of, with_tool }
import ./records { Object, by_lines, document, record, small_record }

// Its first volume's index takes two pages.
fn trial_record() -> Object {
  record(
    [
      document("Complaint", 2, bytes: 1000),
      document("Medical records of the plaintiff", 2, sealed: true, bytes: 1000),
      document("Motion for summary judgment", 2, bytes: 1000),
      document("Trial transcript", 14, bytes: 1000).break_anywhere(),
      document("Judgment", 1, bytes: 1000),
    ],
    by_lines(4, width: 20, bytes: 150),
    volume_pages: 12,
    cover_bytes: 400,
  )
}

test "the plan reserves the pages that an index's lines take" with scenarios {
  expected = """
    == Public series: 2 volumes in 1 submission ==

    -- Public submission 1: volumes 1-2, 24 pages, 20,250 bytes --

    Public volume 1: 12 pages, 9,700 bytes
      Pages  Bytes  Contents
          1    400  Cover
        2-3    300  Index, 3 entries
        4-5  2,000  #1 Complaint
        6-7  2,000  #3 Motion for summary judgment
       8-12  5,000  #4 Trial transcript (pages 1-5 of 14)

    Public volume 2: 12 pages, 10,550 bytes
      Pages  Bytes  Contents
          1    400  Cover
          2    150  Index, 2 entries
       3-11  9,000  #4 Trial transcript (pages 6-14 of 14)
         12  1,000  #5 Judgment

    Where each public document begins
      Volume  Page  Document
           1     4  #1 Complaint
           1     6  #3 Motion for summary judgment
           1     8  #4 Trial transcript
           2    12  #5 Judgment

    == SEALED series: 1 volume in 1 submission ==

    -- SEALED submission 1: volume 1, 4 pages, 2,550 bytes --

    SEALED volume 1: 4 pages, 2,550 bytes
      Pages  Bytes  Contents
          1    400  Cover
          2    150  Index, 1 entry
        3-4  2,000  #2 Medical records of the plaintiff

    Where each sealed document begins
      Volume  Page  Document
           1     3  #2 Medical records of the plaintiff

    """

  with_tool(() => {
    expect plan_of(trial_record()) == CommandResult { stdout: expected }
  })
}

test "each volume's index is printed, a page at a time" with scenarios {
  expected = """
    Public volume 1, index page 1 of 2
      Volume  Page  Document
           1     4  Complaint
           1     6  Motion for summary
                    judgment
    \u{c}Public volume 1, index page 2 of 2
      Volume  Page  Document
           1     8  Trial transcript
                    (pages 1-5 of 14)
    \u{c}Public volume 2, index page 1 of 1
      Volume  Page  Document
           2     3  Trial transcript
                    (pages 6-14 of 14)
           2    12  Judgment

    """

  with_tool(() => {
    expect indexes_of(trial_record(), :public) == CommandResult { stdout: expected }
  })
}

test "every volume has the whole index of the series" with scenarios {
  documents = [
    document("Transcript of the hearing", 9).break_anywhere(),
    document("Exhibit A", 8).break_anywhere(),
  ]
  given = record(documents, by_lines(5, width: 16, lists: "series")).with_running_numbers()
  expected = """
    Public volume 1, index page 1 of 3
      Volume  Page  Document
           1     5  Transcript of
                    the hearing
                    (pages 1-6 of 9)
    \u{c}Public volume 1, index page 2 of 3
      Volume  Page  Document
           2    15  Transcript of
                    the hearing
                    (pages 7-9 of 9)
           2    18  Exhibit A
                    (pages 1-3 of 8)
    \u{c}Public volume 1, index page 3 of 3
      Volume  Page  Document
           3    25  Exhibit A
                    (pages 4-8 of 8)
    \u{c}Public volume 2, index page 1 of 3
      Volume  Page  Document
           1     5  Transcript of
                    the hearing
                    (pages 1-6 of 9)
    \u{c}Public volume 2, index page 2 of 3
      Volume  Page  Document
           2    15  Transcript of
                    the hearing
                    (pages 7-9 of 9)
           2    18  Exhibit A
                    (pages 1-3 of 8)
    \u{c}Public volume 2, index page 3 of 3
      Volume  Page  Document
           3    25  Exhibit A
                    (pages 4-8 of 8)
    \u{c}Public volume 3, index page 1 of 3
      Volume  Page  Document
           1     5  Transcript of
                    the hearing
                    (pages 1-6 of 9)
    \u{c}Public volume 3, index page 2 of 3
      Volume  Page  Document
           2    15  Transcript of
                    the hearing
                    (pages 7-9 of 9)
           2    18  Exhibit A
                    (pages 1-3 of 8)
    \u{c}Public volume 3, index page 3 of 3
      Volume  Page  Document
           3    25  Exhibit A
                    (pages 4-8 of 8)

    """

  with_tool(() => {
    expect indexes_of(given, :public) == CommandResult { stdout: expected }
  })
}

test "the sealed indexes have their own numbers, and wrapped titles" with scenarios {
  documents = [
    document("Complaint", 5),
    document("  Ex.   PX-000123-000456-R of 2026 ", 3, sealed: true),
    document("Résumé § 2", 4, sealed: true),
  ]
  given = record(documents, by_lines(5, width: 10), volume_pages: 8).with_running_numbers()
  expected = """
    SEALED volume 1, index page 1 of 1
      Volume  Page  Document
           1     3  Ex.
                    PX-000123-
                    000456-R
                    of 2026
    \u{c}SEALED volume 2, index page 1 of 1
      Volume  Page  Document
           2     8  Résumé § 2

    """

  with_tool(() => {
    expect indexes_of(given, :sealed) == CommandResult { stdout: expected }
  })
}

test "a series with no documents has no indexes to print" with scenarios {
  all_public = small_record().set("index", by_lines(2, width: 9))
  all_sealed = record([document("Medical records", 3, sealed: true)])
  with_tool(() => {
    expect indexes_of(all_public, :sealed) == CommandResult {}
    expect indexes_of(all_sealed, :public) == CommandResult {}
  })
}
