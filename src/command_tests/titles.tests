// Titles that are blank, too long, or pasted with tabs, line breaks and other control characters.
import random
import server/scenarios { CommandResult }
import ../main { indexes_of, mistake, plan_of, with_tool }
import ../volumes { Series }
import ./records { Object, by_entries, by_lines, complaint, document, record, small_record }

test "a title of invisible marks is blank" with scenarios {
  with_tool(() => {
    expect plan_of(small_record(complaint(`\u200e \u00ad`)))
      == mistake(`line 6: "documents[0].title": can't be blank`)
    expect plan_of(small_record(complaint(`\u200eA`))).stdout.count("#1 A\n") == 2
  })
}

test "a title that fills an index page is a mistake" with scenarios {
  given = record(
    [document("Complaint", 1), document("Motion for summary judgment", 1)],
    by_lines(2, width: 20),
  )
  with_tool(() => {
    expect plan_of(given) == mistake(
      `"documents[1].title": #2 Motion for summary judgment wraps to 2 lines, `
        + "but must take fewer than lines_per_page, which is 2"
    )
  })
}

test "a manifest can't supply its own wrapped title" with scenarios {
  with_tool(() => {
    expect plan_of(small_record(complaint().set("title_lines", `["A"]`))).exit_code == 2
  })
}

test "a title can't add lines to the plan" with scenarios {
  with_tool(() => {
    printed = plan_of(small_record(complaint(`A\nB\u001b[2J`))).stdout
    expect printed.count("#1 A B\u{fffd}[2J\n") == 2
  })
}

test "a form feed or a no-break space doesn't part a title's words" with scenarios {
  given = record([document(`Lease\fRider to Exhibit\u00a0A`, 1)], by_lines(8, width: 22))
  expected = """
    Public volume 1, index page 1 of 1
      Volume  Page  Document
           1     3  Lease\u{fffd}Rider to
                    Exhibit\u{a0}A

    """

  with_tool(() => {
    expect indexes_of(given, :public) == CommandResult { stdout: expected }
  })
}

test "a pasted title's tabs and line breaks are spaces in an index" with scenarios {
  given = record(
    [document(`Motion to compel\r\nproduction`, 2), document(`Exhibit A\tLease`, 1).attached_to(1)],
    by_lines(8, width: 20),
  )
  expected = """
    Public volume 1, index page 1 of 1
      Volume  Page  Document
           1     3  Motion to compel
                    production
           1     5  Exhibit A Lease
                    (attached to Public volume 1, page 3)

    """

  with_tool(() => {
    expect indexes_of(given, :public) == CommandResult { stdout: expected }
  })
}

test "each tab or line break is one space in the plan, and takes a space's room" with scenarios {
  given = record(
    [document(`Order\r\n\r\n\t\tof dismissal`, 4), document(`Exhibit A\tLease`, 4)],
    by_lines(2, width: 18),
  )
  expected = """
    == Public series: 1 volume in 1 submission ==

    -- Public submission 1: volume 1, 10 pages, 870 bytes --

    Public volume 1: 10 pages, 870 bytes
      Pages  Bytes  Contents
          1     50  Cover
          2     20  Index, 2 entries
        3-6    400  #1 Order      of dismissal
       7-10    400  #2 Exhibit A Lease

    Where each public document begins
      Volume  Page  Document
           1     3  #1 Order      of dismissal
           1     7  #2 Exhibit A Lease

    """

  with_tool(() => { expect plan_of(given) == CommandResult { stdout: expected } })
}

// A title with tabs and line breaks in each of JSON's spellings, and the same one with spaces.
fn pasted_and_typed(edit rng: random.Rng) -> (Text, Text) {
  gaps = [`\t`, `\n`, `\r`, `\u0009`, `\u000a`, `\u000D`, " "]
  others = ["A", "Lease", "é", `\\t`, `\f`, `\u000b`, `\u0085`, `\u00a0`, `\u2028`, `\u200e`]
  var pasted = "", typed = ""
  for _ in 0..2 + rng.below(14) {
    is_gap = rng.below(3) == 0
    piece = if is_gap { gaps[rng.below(gaps.size)] } else { others[rng.below(others.size)] }
    pasted.add(piece)
    typed.add(if is_gap { " " } else { piece })
  }

  (pasted, typed)
}

// Three documents that all have this title. The rest depends only on the seed.
fn drawn_record(seed: u32, title: Str) -> Object {
  var rng = random.new(seed)
  lists = ["volume", "series"][rng.below(2)]
  lined = by_lines(3 + rng.below(6), 3 + rng.below(10), lists)
  documents = [
    document(title, 1 + rng.below(12)).break_anywhere(),
    document(title, 1 + rng.below(9), sealed: true),
    document(title, 1).attached_to([0, 1, 1, 1, 2, 2, 3][rng.below(7)]),
  ]
  record(documents, if rng.below(4) == 0 { by_entries(2, lists) } else { lined })
}

// Some of these records are refused or have a mistake, so titles in messages are compared too.
test "whatever the command says, a title's tabs and line breaks are the same as spaces" (seed: u32)
    with scenarios {
  var rng = random.new(seed)
  (pasted_title, typed_title) = pasted_and_typed(edit rng)
  record_seed = u32(rng.below(1 << 32))
  pasted = drawn_record(record_seed, pasted_title)
  typed = drawn_record(record_seed, typed_title)
  with_tool(() => {
    expect plan_of(pasted) == plan_of(typed)
    for series in Series.all {
      expect indexes_of(pasted, series) == indexes_of(typed, series)
    }
  })
}
