// Builds the JSON that a clerk would write. Any name can have any text as its value, so a test can
// make mistakes too. It's written by hand, so that the reader isn't checked against its own writer.

// A JSON object. Each member is a name and the JSON of its value.
pub data Object { members: List<(Text, Text)> }

pub Object is Shown {
  fn text(self) -> Text { "\{{@joined(", ")}}" }
}

pub fn Object.new() -> Object { Object { members: [] } }

fn Object.joined(self, separator: Str) -> Text {
  @members.map(((name, value)) => "\"{name}\": {value}").join(separator)
}

// The opening brace is line 1, and each member begins a line.
pub fn Object.in_lines(self) -> Text { "\{\n  {@joined(",\n  ")}\n}" }

fn Object.position(self, name: Str) -> Size {
  @members.find_where(member => member.0 == name) else panic("there's no {name}")
}

// Replaces the name's value, or else adds it at the end.
pub fn Object.set<T: Shown>(take self, name: Str, value: T) -> Object {
  if @members.find_where(member => member.0 == name) is some(at) {
    @members[at].1 = "{value}"
  } else {
    @members.push((name, "{value}"))
  }

  self
}

// Adds a member before another, even if that repeats a name.
pub fn Object.insert<T: Shown>(take self, name: Str, value: T, before: Str) -> Object {
  @members.insert(@position(before), (name, "{value}"))
  self
}

pub fn Object.without(take self, name: Str) -> Object {
  _ = @members.remove(@position(name))
  self
}

// This escapes nothing, so that a test can choose how JSON spells a character.
pub fn quoted(text: Str) -> Text { "\"{text}\"" }

// A document whose pages are all the same size.
pub fn document(title: Str, pages: Size, sealed: Bool = false, bytes: Int = 100) -> Object {
  Object()
    .set("title", quoted(title))
    .set("sealed", sealed)
    .set("page_bytes", List.filled(pages, bytes))
}

pub fn Object.break_anywhere(take self) -> Object { @set("break_anywhere", true) }

pub fn Object.attached_to<T: Shown>(take self, paper: T) -> Object { @set("attached_to", paper) }

pub fn by_entries(per_page: Int, lists: Str = "volume", bytes: Int = 20) -> Object {
  Object()
    .set("lists", quoted(lists))
    .set("entries_per_page", per_page)
    .set("bytes_per_page", bytes)
}

pub fn by_lines(per_page: Int, width: Int = 24, lists: Str = "volume", bytes: Int = 20) -> Object {
  Object()
    .set("lists", quoted(lists))
    .set("lines_per_page", per_page)
    .set("title_width", width)
    .set("bytes_per_page", bytes)
}

// A whole manifest. In lines, it has the limit on line 2, the cover on 3, the index on 4, and a
// document on each line from 6.
pub fn record(
  documents: [Object],
  index: Object = by_lines(8),
  volume_pages: Int = 10,
  cover_bytes: Int = 50,
) -> Object {
  Object()
    .set("volume_limit", Object().set("pages", volume_pages))
    .set("cover", Object().set("pages", 1).set("bytes", cover_bytes))
    .set("index", index)
    .set("documents", "[\n    {documents.map(each => "{each}").join(",\n    ")}\n  ]")
}

pub fn Object.with_running_numbers(take self) -> Object { @set("page_numbers", quoted("series")) }

pub fn complaint(title: Str = "Complaint", page_bytes: [Int] = [300, 200]) -> Object {
  document(title, 2).set("page_bytes", page_bytes).set("break_after", [1])
}

// A manifest with one document, and a limit in bytes as well as in pages.
pub fn small_record(only: Object = complaint()) -> Object {
  record([only], by_entries(2, bytes: 50), cover_bytes: 100)
    .set("volume_limit", `{"pages": 10, "bytes": 5000}`)
}
