// Records that can't be filed, which exit with 1.
import server/scenarios
import ../main { indexes_of, plan_of, refusal, with_tool }
import ./records { Object, by_entries, by_lines, complaint, document, record, small_record }

test "a record that can't be filed gets a reason and no plan" with scenarios {
  with_tool(() => {
    expect plan_of(small_record(complaint(page_bytes: [300, 4851]))) == refusal(
      "#1 Complaint (page 2 of 2) doesn't fit in a volume, and has no permitted break. With the "
        + "cover and an index of 1 entry it needs 3 pages, 5,001 bytes, and the limit is 10 pages, "
        + "5,000 bytes."
    )
  })
}

test "a refusal names the pages between two permitted breaks" with scenarios {
  given = record([document("Complaint", 1), document("Transcript", 14).set("break_after", [2, 11])])
  with_tool(() => {
    expect plan_of(given) == refusal(
      "#2 Transcript (pages 3-11 of 14) doesn't fit in a volume, and has no permitted break. With "
        + "the cover and an index of 1 entry it needs 11 pages, 970 bytes, and the limit is 10 "
        + "pages."
    )
  })
}

test "the largest numbers don't overflow" with scenarios {
  most = Int.max_value()
  thick_cover = Object().set("pages", most).set("bytes", 1)
  with_tool(() => {
    refused = plan_of(small_record(complaint(page_bytes: [1, most, most])))
    expect refused.exit_code == 1 and refused.stderr.contains("18,446,744,073,709,551,764 bytes")
    expect plan_of(small_record().set("cover", thick_cover)).exit_code == 1
  })
}

test "a refusal arrives whole, on one line, however long the title" with scenarios {
  title = "Exhibit ".repeat(1000)
  long = small_record(complaint(title, [300, 4851]))
  short = small_record(complaint("Complaint", [300, 4851]))
  with_tool(() => {
    expect plan_of(long).stderr == plan_of(short).stderr.replace("Complaint", title)
  })
}

test "a refusal counts the index pages that a split's lines take" with scenarios {
  given = record(
    [
      document("Motion to dismiss", 5, bytes: 1000).break_anywhere(),
      document("Order", 3, bytes: 1000),
    ],
    by_lines(3, width: 12, lists: "series", bytes: 150),
    volume_pages: 6,
    cover_bytes: 400,
  )
  with_tool(() => {
    expect plan_of(given) == refusal(
      "#2 Order doesn't fit in a volume, and has no permitted break. With the cover and an index "
        + "of 3 entries it needs 7 pages, 3,850 bytes, and the limit is 6 pages."
    )
  })
}

test "no index is printed if the other series can't be divided" with scenarios {
  given = record(
    [document("Motion to dismiss", 1), document("Certified transcript", 4)],
    by_lines(3, width: 12, lists: "series"),
    volume_pages: 6,
  )
  with_tool(() => {
    refused = indexes_of(given, :sealed)
    expect refused.exit_code == 1 and refused.stderr.contains("#2 Certified transcript doesn't fit")
    expect refused.stdout == "" and refused == plan_of(given)
  })
}

test "no document is blamed when an index of the series outgrows a volume" with scenarios {
  given = record(
    [document("Complaint", 1), document("Transcript", 30).break_anywhere()],
    by_entries(2, lists: "series"),
    volume_pages: 8,
  )
  with_tool(() => {
    expect plan_of(given) == refusal(
      "The cover and index leave no room for documents in a public volume. With an index of 16 "
        + "entries they need 9 pages, 210 bytes, and the limit is 8 pages."
    )
  })
}

test "a document is only blamed if the cover and index leave a page" with scenarios {
  documents = [document("Complaint", 2)]
  with_tool(() => {
    expect plan_of(record(documents, volume_pages: 2)) == refusal(
      "The cover and index leave no room for documents in a public volume. With an index of 1 "
        + "entry they need 2 pages, 70 bytes, and the limit is 2 pages."
    )

    expect plan_of(record(documents, volume_pages: 3)) == refusal(
      "#1 Complaint doesn't fit in a volume, and has no permitted break. With the cover and an "
        + "index of 1 entry it needs 4 pages, 270 bytes, and the limit is 3 pages."
    )
  })
}

test "a document is only blamed if the cover and index leave a byte" with scenarios {
  given = record([document("Medical records", 1, sealed: true)])
  with_tool(() => {
    expect plan_of(given.set("submission_limit", `{"bytes": 70}`)) == refusal(
      "The cover and index leave no room for documents in a sealed volume. With an index of 1 "
        + "entry they need 2 pages, 70 bytes, and the limit is 10 pages, 70 bytes."
    )

    expect plan_of(given.set("submission_limit", `{"bytes": 71}`)) == refusal(
      "#1 Medical records doesn't fit in a volume, and has no permitted break. With the cover and "
        + "an index of 1 entry it needs 3 pages, 170 bytes, and the limit is 10 pages, 71 bytes."
    )
  })
}
