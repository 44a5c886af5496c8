// Mistakes in a manifest's names and values, which exit with 2. titles.tests and attachments.tests
// have more for those two.
import server/scenarios { CommandResult, run_command }
import ../main { mistake, plan_of, with_tool }
import ./records { Object, by_entries, by_lines, complaint, document, record, small_record }

fn with_document(only: Object) -> CommandResult { plan_of(small_record(only)) }

fn with_index(index: Object) -> CommandResult { plan_of(small_record().set("index", index)) }

test "a document has to say, just once, whether it's sealed" with scenarios {
  with_tool(() => {
    expect with_document(complaint().without("sealed"))
      == mistake(`line 6: "documents[0].sealed": is needed`)
    expect with_document(complaint().set("sealed", "null"))
      == mistake(`line 6: "documents[0].sealed": is null`)
    expect with_document(complaint().insert("sealed", true, before: "sealed"))
      == mistake(`line 6: "documents[0].sealed": appears twice`)
  })
}

test "a mistake in the manifest is refused, with its place" with scenarios {
  with_tool(() => {
    expect plan_of(small_record().set("volume_limit", `{"pages": 10, "byte": 5000}`))
      == mistake(`"volume_limit.byte": line 2: byte isn't allowed here. Did you mean bytes?`)
    expect plan_of(small_record().set("volume_limit", `{}`))
      == mistake(`line 2: "volume_limit": must give pages, bytes or both`)
    expect with_index(by_entries(0))
      == mistake(`line 4: "index.entries_per_page": must be at least 1`)
    expect with_document(complaint(page_bytes: [300, -1]))
      == mistake(`line 6: "documents[0].page_bytes[1]": must be at least 1`)
    expect with_document(complaint().set("page_bytes", "[300, 9223372036854775808]"))
      == mistake(`line 6: "documents[0].page_bytes[1]": is out of range`)
    expect with_document(complaint(page_bytes: []))
      == mistake(`line 6: "documents[0].page_bytes": must have the size of at least one page`)
    expect with_document(complaint().set("break_after", [0]))
      == mistake(`line 6: "documents[0]": has a break_after that isn't one of its pages`)
    expect with_document(complaint().set("break_after", [3]))
      == mistake(`line 6: "documents[0]": has a break_after that isn't one of its pages`)
    expect with_document(complaint().set("break_after", [1, 1]))
      == mistake(`line 6: "documents[0].break_after[1]": appears twice`)
    expect with_document(complaint().break_anywhere())
      == mistake(`line 6: "documents[0]": can't have both break_after and break_anywhere`)
    expect with_document(complaint(" ")) == mistake(`line 6: "documents[0].title": can't be blank`)
    expect plan_of(small_record().set("documents", "[\n    {complaint()},\n  ]"))
      == mistake(`must be JSON, but has a syntax error at line 7, column 3`)
  })
}

test "a mistake in #3 is placed by its line and as documents[2], with no title" with scenarios {
  given = record([
    document("Motion", 1),
    document("Exhibit A", 1),
    document("Exhibit B", 1).set("sealed", "null"),
  ])
  with_tool(() => {
    expect plan_of(given) == mistake(`line 8: "documents[2].sealed": is null`)
    expect run_command("-", input: given.in_lines().replace("\n", ""))
      == mistake(`line 1: "documents[2].sealed": is null`)
  })
}

test "a misspelled name is placed on its own line, and not on its value's" with scenarios {
  on_next_line = "\n" + `{"pages": 1, "bytes": 100}`
  given = small_record().insert("covers", on_next_line, before: "cover").without("cover")
  with_tool(() => {
    expect plan_of(given)
      == mistake(`"covers": line 3: covers isn't allowed here. Did you mean cover?`)
  })
}

test "a mistake's message gives the name that the clerk wrote" with scenarios {
  with_tool(() => {
    expect with_document(complaint().without("break_after").set("docket", [1]))
      == mistake(`"documents[0].docket": line 6: the name at column 71 isn't allowed here`)
    expect with_document(complaint(`\ud800`))
      == mistake(`line 6: "documents[0].title": has half of a surrogate pair`)
  })
}

test "an index's room is given by entries or by lines, and in no other way" with scenarios {
  (entries, lines) = (by_entries(2, bytes: 50), by_lines(2, width: 9, bytes: 50))
  mixes = [
    entries.without("entries_per_page"),
    lines.without("title_width"),
    lines.without("lines_per_page"),
    entries.set("lines_per_page", 2),
    entries.set("title_width", 9),
    lines.set("entries_per_page", 2),
  ]
  with_tool(() => {
    expect with_index(lines) == with_index(entries)
    for mix in mixes {
      expect with_index(mix) == mistake(
        `line 4: "index": must give either entries_per_page, or both lines_per_page and title_width`
      )
    }

    expect with_index(lines.set("title_width", 0))
      == mistake(`line 4: "index.title_width": must be at least 1`)
    expect with_index(lines.set("lines_per_page", 0))
      == mistake(`line 4: "index.lines_per_page": must be at least 1`)
    expect with_index(lines.set("entries_per_page", "null"))
      == mistake(`line 4: "index.entries_per_page": is null`)
  })
}
