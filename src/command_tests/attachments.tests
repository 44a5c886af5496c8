// What the plan and the indexes show of an attached_to, and the mistakes that one can have.
import random
import server/scenarios { CommandResult }
import ../main { indexes_of, mistake, plan_of, with_tool }
import ./records { Object, by_entries, by_lines, complaint, document, quoted, record, small_record }

test "the list of beginnings names a paper, and an entry's room by count is the same"
    with scenarios {
  given = record(
    [
      document("Financial affidavit", 1, sealed: true),
      document("Motion to compel", 4),
      document("Exhibit A", 2).attached_to(2),
      document("Exhibit B", 2).attached_to(2),
    ],
    by_entries(3),
  )
  expected = """
    == Public series: 1 volume in 1 submission ==

    -- Public submission 1: volume 1, 10 pages, 870 bytes --

    Public volume 1: 10 pages, 870 bytes
      Pages  Bytes  Contents
          1     50  Cover
          2     20  Index, 3 entries
        3-6    400  #2 Motion to compel
        7-8    200  #3 Exhibit A
       9-10    200  #4 Exhibit B

    Where each public document begins
      Volume  Page  Document
           1     3  #2 Motion to compel
           1     7  #3 Exhibit A (attached to #2)
           1     9  #4 Exhibit B (attached to #2)

    == SEALED series: 1 volume in 1 submission ==

    -- SEALED submission 1: volume 1, 3 pages, 170 bytes --

    SEALED volume 1: 3 pages, 170 bytes
      Pages  Bytes  Contents
          1     50  Cover
          2     20  Index, 1 entry
          3    100  #1 Financial affidavit

    Where each sealed document begins
      Volume  Page  Document
           1     3  #1 Financial affidavit

    """

  with_tool(() => { expect plan_of(given) == CommandResult { stdout: expected } })
}

test "an attachment's line takes room, and can move it to the next volume" with scenarios {
  given = record(
    [
      document("Motion to compel", 4),
      document("Exhibit A", 2).attached_to(1),
      document("Exhibit B", 2).attached_to(1),
    ],
    by_lines(4),
  )
  expected = """
    == Public series: 2 volumes in 1 submission ==

    -- Public submission 1: volumes 1-2, 12 pages, 940 bytes --

    Public volume 1: 8 pages, 670 bytes
      Pages  Bytes  Contents
          1     50  Cover
          2     20  Index, 2 entries
        3-6    400  #1 Motion to compel
        7-8    200  #2 Exhibit A

    Public volume 2: 4 pages, 270 bytes
      Pages  Bytes  Contents
          1     50  Cover
          2     20  Index, 1 entry
        3-4    200  #3 Exhibit B

    Where each public document begins
      Volume  Page  Document
           1     3  #1 Motion to compel
           1     7  #2 Exhibit A (attached to #1)
           2     3  #3 Exhibit B (attached to #1)

    """

  with_tool(() => { expect plan_of(given) == CommandResult { stdout: expected } })
}

test "an attachment's line counts as one of its title's" with scenarios {
  documents = [
    document("Motion to compel", 4),
    document("Exhibit B, the construction contract", 2).attached_to(1),
  ]
  with_tool(() => {
    expect plan_of(record(documents, by_lines(4))).exit_code == 0
    expect plan_of(record(documents, by_lines(3))) == mistake(
      `"documents[1].title": #2 Exhibit B, the construction contract wraps to 2 lines and has one `
        + "more for attached_to, but must take fewer than lines_per_page, which is 3"
    )
  })
}

test "each part of an attachment says where its own paper begins" with scenarios {
  given = record([
    document("Complaint", 2),
    document("Motion to dismiss", 4),
    document("Exhibit A", 1).attached_to(2),
    document("Exhibit B, the construction contract", 11).break_anywhere().attached_to(2),
    document("Schedule 1", 2).attached_to(4),
  ])
  expected = """
    Public volume 1, index page 1 of 1
      Volume  Page  Document
           1     3  Complaint
           1     5  Motion to dismiss
           1     9  Exhibit A
                    (attached to Public volume 1, page 5)
    \u{c}Public volume 2, index page 1 of 1
      Volume  Page  Document
           2     3  Exhibit B, the
                    construction contract
                    (pages 1-8 of 11)
                    (attached to Public volume 1, page 5)
    \u{c}Public volume 3, index page 1 of 1
      Volume  Page  Document
           3     3  Exhibit B, the
                    construction contract
                    (pages 9-11 of 11)
                    (attached to Public volume 1, page 5)
           3     6  Schedule 1
                    (attached to Public volume 2, page 3)

    """

  with_tool(() => {
    expect indexes_of(given, :public) == CommandResult { stdout: expected }
  })
}

test "an index of the series points to a split paper's first page, by running numbers"
    with scenarios {
  documents = [
    document("Complaint", 6),
    document("Declaration of counsel", 9).set("break_after", [5]),
    document("Exhibit A", 2).attached_to(2),
  ]
  given = record(documents, by_lines(6, lists: "series")).with_running_numbers()
  expected = """
    Public volume 1, index page 1 of 2
      Volume  Page  Document
           1     4  Complaint
           2    13  Declaration of counsel
                    (pages 1-5 of 9)
           3    21  Declaration of counsel
                    (pages 6-9 of 9)
    \u{c}Public volume 1, index page 2 of 2
      Volume  Page  Document
           3    25  Exhibit A
                    (attached to Public volume 2, page 13)
    \u{c}Public volume 2, index page 1 of 2
      Volume  Page  Document
           1     4  Complaint
           2    13  Declaration of counsel
                    (pages 1-5 of 9)
           3    21  Declaration of counsel
                    (pages 6-9 of 9)
    \u{c}Public volume 2, index page 2 of 2
      Volume  Page  Document
           3    25  Exhibit A
                    (attached to Public volume 2, page 13)
    \u{c}Public volume 3, index page 1 of 2
      Volume  Page  Document
           1     4  Complaint
           2    13  Declaration of counsel
                    (pages 1-5 of 9)
           3    21  Declaration of counsel
                    (pages 6-9 of 9)
    \u{c}Public volume 3, index page 2 of 2
      Volume  Page  Document
           3    25  Exhibit A
                    (attached to Public volume 2, page 13)

    """

  with_tool(() => {
    expect indexes_of(given, :public) == CommandResult { stdout: expected }
  })
}

test "a sealed attachment points to its paper in either series" with scenarios {
  documents = [
    document("Complaint", 7),
    document("Motion for damages", 3),
    document("Medical records", 3, sealed: true).attached_to(2),
    document("Laboratory report", 2, sealed: true).attached_to(3),
  ]
  given = record(documents).with_running_numbers()
  expected = """
    SEALED volume 1, index page 1 of 1
      Volume  Page  Document
           1     3  Medical records
                    (attached to Public volume 2, page 12)
           1     6  Laboratory report
                    (attached to SEALED volume 1, page 3)

    """

  with_tool(() => {
    expect indexes_of(given, :sealed) == CommandResult { stdout: expected }
  })
}

// An "attached to" line would make the exhibit's title too long, and the index two pages.
test "only the plan says that a public document is attached to a sealed paper" with scenarios {
  given = record(
    [
      document("Complaint", 1),
      document("Motion under seal", 2, sealed: true),
      document("Exhibit A", 1).attached_to(2),
    ],
    by_lines(2),
  )
  expected = """
    Public volume 1, index page 1 of 1
      Volume  Page  Document
           1     3  Complaint
           1     4  Exhibit A

    """

  with_tool(() => {
    expect indexes_of(given, :public) == CommandResult { stdout: expected }
    expect plan_of(given).stdout.contains("1     4  #3 Exhibit A (attached to #2)\n")
  })
}

test "a sealed paper doesn't push its public attachment out of a full volume" with scenarios {
  given = record(
    [
      document("Complaint", 4),
      document("Motion under seal", 2, sealed: true),
      document("Exhibit A", 4).attached_to(2),
    ],
    by_lines(2),
  )
  expected = """
    Public volume 1, index page 1 of 1
      Volume  Page  Document
           1     3  Complaint
           1     7  Exhibit A

    """

  with_tool(() => {
    expect indexes_of(given, :public) == CommandResult { stdout: expected }
  })
}

// Three documents, of which the second has this attached_to.
fn with_exhibit_attached_to(paper: Str) -> Object {
  record([
    document("Motion to compel", 4),
    document("Exhibit A", 2).attached_to(paper),
    document("Order", 1),
  ])
}

test "a document can only be attached to an earlier one" with scenarios {
  with_tool(() => {
    expect plan_of(with_exhibit_attached_to("1")).exit_code == 0
    for paper in [2, 3, 4, Int.max_value()] {
      expect plan_of(with_exhibit_attached_to("{paper}")) == mistake(
        `"documents[1].attached_to": `
          + "#2 Exhibit A is attached to #{paper}, which isn't an earlier document"
      )
    }

    for value in ["0", "-1", "null", "1.5", `"1"`, `"#1"`, "true", "[1]", "9223372036854775808"] {
      answer = plan_of(with_exhibit_attached_to(value))
      expect answer.exit_code == 2 and answer.stdout == ""
      expect answer.stderr.starts_with(`volumes: line 7: "documents[1].attached_to": `)
    }
  })
}

test "an attached_to that isn't a number is placed as in the plan" with scenarios {
  (motion, lease) = (document("Motion", 1), document("Lease", 1))
  title_first = record([
    motion,
    document("Exhibit A", 1).attached_to(1),
    document("Exhibit B", 1).attached_to("null"),
  ])
  title_later = record([motion, lease.insert("attached_to", quoted("#1"), before: "title")])
  escaped_name = record([motion, lease.insert(`attached\u005fto`, quoted("#1"), before: "title")])
  with_tool(() => {
    expect plan_of(title_first)
      == mistake(`line 8: "documents[2].attached_to": is null (in #3 Exhibit B)`)
    expect plan_of(title_later)
      == mistake(`line 7: "documents[1].attached_to": must be a whole number (in #2 Lease)`)
    expect plan_of(escaped_name).stderr.ends_with("must be a whole number (in #2 Lease)\n")
  })
}

// Any JSON value but the number of one of the first `earlier` documents.
fn bad_paper(edit rng: random.Rng, earlier: Int) -> Text {
  size = 1 + rng.below(200)
  match rng.below(8) {
    0 => ["null", "true", "false"][rng.below(3)]
    1 => "{-rng.below(3)}"
    2 => "{earlier + 1 + rng.below(3)}"
    3 => "99".repeat(size)
    4 => ["1.5", "1.0", "1e0", "1e400"][rng.below(4)]
    5 => [`""`, `"1"`, `"#1"`, `"\ud800"`][rng.below(4)]
    6 => "[".repeat(size) + "1" + "]".repeat(size)
    else => [`{}`, `{"title": "Other", "title": "Another"}`][rng.below(2)]
  }
}

test "whatever is wrong with an attached_to, the message names its document and no other" (
  seed: u32,
) with scenarios {
  var rng = random.new(seed)
  earlier = rng.below(12)
  is_sealed = rng.below(2) == 0
  var ticket = document(`Airline\tticket`, 1, is_sealed).attached_to(bad_paper(edit rng, earlier))
  if rng.below(8) == 0 { ticket = ticket.insert("attached_to", 1, before: "title") }
  rng.shuffle(edit ticket.members)
  for edit member in ticket.members { member.1.add("\n") }  // The title is on another line.
  var documents = List.filled(earlier + rng.below(3), document("Other", 1))
  documents.insert(earlier, ticket)
  with_tool(() => {
    answer = plan_of(record(documents))
    expect answer.exit_code == 2 and answer.stdout == ""
    expect answer.stderr.contains(" #{earlier + 1} Airline ticket")
    expect not answer.stderr.contains("Other")
  })
}

test "if a bad attached_to's document can't be named, the title is the mistake" with scenarios {
  attachment = complaint().insert("attached_to", "null", before: "title")
  with_tool(() => {
    expect plan_of(small_record(attachment.without("title")))
      == mistake(`line 6: "documents[0].title": is needed`)
    expect plan_of(small_record(attachment.set("title", quoted(`\t`))))
      == mistake(`line 6: "documents[0].title": can't be blank`)
  })
}

test "an unknown name that's spelled like the path of an attached_to is refused" with scenarios {
  given = small_record().insert("documents[5].attached_to", 1, before: "cover")
  with_tool(() => {
    expect plan_of(given) == mistake(
      `"documents[5].attached_to": line 3: the name at column 3 isn't allowed here. `
        + "Did you mean documents?"
    )
  })
}
