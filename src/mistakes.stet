// The mistakes that a manifest can have, and what the clerk is told of each.
import json
import ./manifest { Title, document_name }
import ./sizes { Positive }

pub type Mistake =
  | unreadable(json.Error)  // bad syntax, or a name or a value that the manifest's types rule out
  | in_document(document: Size, title: Title, fault: Fault)

// A mistake whose message also names its document, as the plan would.
pub type Fault =
  | attached_to_unreadable(json.Error)
  | paper_not_earlier(attached_to: Positive)
  // It leaves no room on an index page for the line that a split would add.
  | title_too_long(lines: Size, cites_paper: Bool, lines_per_page: Positive)

// Adds the manifest's line number to the message. Those for bad syntax and unknown names have it.
fn with_line_number(source: [u8], cause: json.Error) -> Text {
  message = cause.public_message()
  if "{cause.reason}".contains("line ") { return message }
  offset = cause.offset else return message
  "line {source.first_items(offset).count(byte => byte == '\n') + 1}: {message}"
}

pub fn Mistake.describe(self, source: [u8]) -> Text {
  match self {
    :unreadable(cause) => with_line_number(source, cause)
    :in_document(document, title, fault) => fault.describe(source, document, title)
  }
}

fn Fault.describe(self, source: [u8], document: Size, title: Title) -> Text {
  path = "documents[{document}]"
  name = document_name(document, title)
  match self {
    :attached_to_unreadable(cause) => "{with_line_number(source, cause)} (in {name})"
    :paper_not_earlier(paper) => {
      "\"{path}.attached_to\": {name} is attached to #{paper}, which isn't an earlier document"
    }
    :title_too_long(lines, cites_paper, lines_per_page) => {
      extra = if cites_paper { " and has one more for attached_to" } else { "" }
      "\"{path}.title\": {name} wraps to {lines.with_noun("line")}{extra}, "
        + "but must take fewer than lines_per_page, which is {lines_per_page}"
    }
  }
}
