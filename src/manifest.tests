import random
import ./samples { random_record, with_each_index }

// Writes a JSON object by hand, so that the reader isn't checked against its own writer.
fn object(fields: [(Str, Text)]) -> Text {
  "\{" + fields.map(((name, value)) => "\"{name}\": {value}").join(", ") + "}"
}

fn amounts(fields: [(Str, Int?)]) -> Text {
  object(fields.filter_map(((name, amount)) => (name, "{try amount}")))
}

fn write_document(document: Document) -> Text {
  var fields: List<(Str, Text)> = [
    ("title", "\"{document.title}\""),
    ("sealed", "{document.sealed}"),
    ("page_bytes", "{document.page_bytes}"),
    ("break_after", "{document.break_after.keys().reversed()}"),
    ("break_anywhere", "{document.break_anywhere}"),
  ]
  if document.attached_to is some(paper) { fields.push(("attached_to", "{paper}")) }
  object(fields)
}

fn write_index(index: Index) -> Text {
  sizes = amounts([
    ("entries_per_page", index.entries_per_page),
    ("lines_per_page", index.lines_per_page),
    ("title_width", index.title_width),
    ("bytes_per_page", index.bytes_per_page),
  ])

  sizes.replace("}", ", \"lists\": \"{index.lists.name}\"}")
}

fn write(record: Manifest) -> Text {
  (volume, submission) = (record.volume_limit, record.submission_limit)
  object([
    ("volume_limit", amounts([("pages", volume.pages), ("bytes", volume.bytes)])),
    (
      "submission_limit",
      amounts([
        ("pages", submission.pages),
        ("bytes", submission.bytes),
        ("volumes", submission.volumes),
      ]),
    ),
    ("cover", amounts([("pages", record.cover.pages), ("bytes", record.cover.bytes)])),
    ("index", write_index(record.index)),
    ("page_numbers", "\"{record.page_numbers.name}\""),
    ("documents", "[{record.documents.map(write_document).join(", ")}]"),
  ])
}

test "a manifest is read just as it's written" (seed: u32) {
  var rng = random.new(seed)
  plain = random_record(edit rng)
  for record in with_each_index(edit rng, plain) { expect parse(write(record)) == record }
}

test "leaving out the breaks permits none, and leaving out a limit sets none" {
  record = parse(object([
    ("volume_limit", `{"pages": 4}`),
    ("cover", `{"pages": 1, "bytes": 2}`),
    ("index", `{"lists": "volume", "entries_per_page": 3, "bytes_per_page": 4}`),
    ("documents", `[{"title": "Brief", "sealed": false, "page_bytes": [5, 6]}]`),
  ]))

  expect record.documents[0].break_after.is_empty() and not record.documents[0].break_anywhere
  expect record.max_volume() == Limit { pages: 4, bytes: none }
  expect record.submission_limit == SubmissionLimit { pages: none, bytes: none, volumes: none }
}
