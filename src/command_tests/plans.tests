// The plan that's printed for a record that can be filed.
import server/scenarios { CommandResult }
import ../main { mistake, plan_of, with_tool }
import ./records { Object, by_entries, complaint, document, quoted, record, small_record }

test "a record that's all sealed has no public section" with scenarios {
  with_tool(() => {
    printed = plan_of(small_record(complaint().set("sealed", true))).stdout
    expect printed.contains("SEALED volume 1") and not printed.lower_ascii().contains("public")
  })
}

test "an index of the series is printed with all its entries" with scenarios {
  index = by_entries(2, lists: "series")
  given = small_record(complaint(page_bytes: [3000, 2000])).set("index", index)
  with_tool(() => {
    expect plan_of(given).stdout.count("Index, 2 entries\n") == 2
  })
}

test "a plan is printed even if its numbers are too large for an Int" with scenarios {
  given = small_record()
    .set("volume_limit", `{"bytes": 5000}`)
    .set("cover", Object().set("pages", Int.max_value()).set("bytes", 100))
  with_tool(() => {
    expect plan_of(given).stdout
      .contains("9223372036854775809-9223372036854775810    500  #1 Complaint\n")
  })
}

test "pages are numbered by volume unless the manifest says otherwise" with scenarios {
  given = small_record()
  with_tool(() => {
    expect plan_of(given.set("page_numbers", quoted("volume"))) == plan_of(given)
    expect plan_of(given.insert("page_numbers", quoted("record"), before: "cover"))
      == mistake(`line 3: "page_numbers": must be volume or series`)
    expect plan_of(given.insert("page_numbers", "null", before: "cover"))
      == mistake(`line 3: "page_numbers": is null`)
  })
}

test "page numbers run on across submissions, and each series begins at 1" with scenarios {
  documents = [
    document("Complaint", 3, bytes: 1000),
    document("Tax returns", 2, sealed: true, bytes: 1000),
    document("Trial transcript", 9, bytes: 1000).break_anywhere(),
    document("Judgment", 1, bytes: 1000),
  ]
  given = record(documents, by_entries(2, bytes: 150), volume_pages: 8, cover_bytes: 400)
    .set("submission_limit", `{"volumes": 2}`)
    .with_running_numbers()
  expected = """
    == Public series: 3 volumes in 2 submissions ==

    -- Public submission 1: volumes 1-2, 16 pages, 13,100 bytes --

    Public volume 1: 8 pages, 6,550 bytes
      Pages  Bytes  Contents
          1    400  Cover
          2    150  Index, 2 entries
        3-5  3,000  #1 Complaint
        6-8  3,000  #3 Trial transcript (pages 1-3 of 9)

    Public volume 2: 8 pages, 6,550 bytes
      Pages  Bytes  Contents
          9    400  Cover
         10    150  Index, 1 entry
      11-16  6,000  #3 Trial transcript (pages 4-9 of 9)

    -- Public submission 2: volume 3, 3 pages, 1,550 bytes --

    Public volume 3: 3 pages, 1,550 bytes
      Pages  Bytes  Contents
         17    400  Cover
         18    150  Index, 1 entry
         19  1,000  #4 Judgment

    Where each public document begins
      Volume  Page  Document
           1     3  #1 Complaint
           1     6  #3 Trial transcript
           3    19  #4 Judgment

    == SEALED series: 1 volume in 1 submission ==

    -- SEALED submission 1: volume 1, 4 pages, 2,550 bytes --

    SEALED volume 1: 4 pages, 2,550 bytes
      Pages  Bytes  Contents
          1    400  Cover
          2    150  Index, 1 entry
        3-4  2,000  #2 Tax returns

    Where each sealed document begins
      Volume  Page  Document
           1     3  #2 Tax returns

    """

  with_tool(() => { expect plan_of(given) == CommandResult { stdout: expected } })
}

test "a null sets no limit, and a volume or a submission may just reach one in bytes"
    with scenarios {
  documents = [
    document("Complaint", 2).set("page_bytes", [200, 130]),
    document("Photographs", 5)
      .set("page_bytes", [300, 300, 400, 500, 30])
      .set("break_after", [5, 2, 4, 1]),
    document("Judgment", 1, bytes: 1),
  ]
  given = record(documents)
    .set("volume_limit", `{"pages": null, "bytes": 1000}`)
    .set("submission_limit", `{"bytes": 2000, "volumes": null}`)
    .set("cover", `{"pages": 2, "bytes": 50}`)
  expected = """
    == Public series: 3 volumes in 2 submissions ==

    -- Public submission 1: volumes 1-2, 13 pages, 2,000 bytes --

    Public volume 1: 7 pages, 1,000 bytes
      Pages  Bytes  Contents
        1-2     50  Cover
          3     20  Index, 2 entries
        4-5    330  #1 Complaint
        6-7    600  #2 Photographs (pages 1-2 of 5)

    Public volume 2: 6 pages, 1,000 bytes
      Pages  Bytes  Contents
        1-2     50  Cover
          3     20  Index, 1 entry
        4-6    930  #2 Photographs (pages 3-5 of 5)

    -- Public submission 2: volume 3, 4 pages, 71 bytes --

    Public volume 3: 4 pages, 71 bytes
      Pages  Bytes  Contents
        1-2     50  Cover
          3     20  Index, 1 entry
          4      1  #3 Judgment

    Where each public document begins
      Volume  Page  Document
           1     4  #1 Complaint
           1     6  #2 Photographs
           3     4  #3 Judgment

    """

  with_tool(() => { expect plan_of(given) == CommandResult { stdout: expected } })
}

test "a submission's limit applies to a volume if it's the lower one" with scenarios {
  documents = [
    document("Complaint", 4),
    document("Transcript", 13).break_anywhere(),
    document("Exhibit A", 4).break_anywhere(),
  ]
  given = record(documents, volume_pages: 300).set("submission_limit", `{"pages": 10}`)
  expected = """
    == Public series: 4 volumes in 4 submissions ==

    -- Public submission 1: volume 1, 6 pages, 470 bytes --

    Public volume 1: 6 pages, 470 bytes
      Pages  Bytes  Contents
          1     50  Cover
          2     20  Index, 1 entry
        3-6    400  #1 Complaint

    -- Public submission 2: volume 2, 10 pages, 870 bytes --

    Public volume 2: 10 pages, 870 bytes
      Pages  Bytes  Contents
          1     50  Cover
          2     20  Index, 1 entry
       3-10    800  #2 Transcript (pages 1-8 of 13)

    -- Public submission 3: volume 3, 7 pages, 570 bytes --

    Public volume 3: 7 pages, 570 bytes
      Pages  Bytes  Contents
          1     50  Cover
          2     20  Index, 1 entry
        3-7    500  #2 Transcript (pages 9-13 of 13)

    -- Public submission 4: volume 4, 6 pages, 470 bytes --

    Public volume 4: 6 pages, 470 bytes
      Pages  Bytes  Contents
          1     50  Cover
          2     20  Index, 1 entry
        3-6    400  #3 Exhibit A

    Where each public document begins
      Volume  Page  Document
           1     3  #1 Complaint
           2     3  #2 Transcript
           4     3  #3 Exhibit A

    """

  with_tool(() => { expect plan_of(given) == CommandResult { stdout: expected } })
}

// With #3 in volume 3, two submissions would do.
test "breaks aren't moved to save a submission" with scenarios {
  documents = [
    document("Complaint", 8),
    document("Answer", 4),
    document("Order", 2),
    document("Motion", 6),
    document("Order", 4),
  ]
  given = record(documents).set("submission_limit", `{"pages": 16}`)
  expected = """
    == Public series: 4 volumes in 3 submissions ==

    -- Public submission 1: volume 1, 10 pages, 870 bytes --

    Public volume 1: 10 pages, 870 bytes
      Pages  Bytes  Contents
          1     50  Cover
          2     20  Index, 1 entry
       3-10    800  #1 Complaint

    -- Public submission 2: volumes 2-3, 16 pages, 1,340 bytes --

    Public volume 2: 8 pages, 670 bytes
      Pages  Bytes  Contents
          1     50  Cover
          2     20  Index, 2 entries
        3-6    400  #2 Answer
        7-8    200  #3 Order

    Public volume 3: 8 pages, 670 bytes
      Pages  Bytes  Contents
          1     50  Cover
          2     20  Index, 1 entry
        3-8    600  #4 Motion

    -- Public submission 3: volume 4, 6 pages, 470 bytes --

    Public volume 4: 6 pages, 470 bytes
      Pages  Bytes  Contents
          1     50  Cover
          2     20  Index, 1 entry
        3-6    400  #5 Order

    Where each public document begins
      Volume  Page  Document
           1     3  #1 Complaint
           2     3  #2 Answer
           2     7  #3 Order
           3     3  #4 Motion
           4     3  #5 Order

    """

  with_tool(() => { expect plan_of(given) == CommandResult { stdout: expected } })
}
