// Tells the clerk why a record can't be filed.
import ./manifest { Manifest }
import ./phrases { counted, describe_entries, describe_part, describe_size, series_of }
import ./rules { is_true_front }
import ./sizes { Limit }
import ./volumes { TooLarge }
import ./wording

fn describe_limit(limit: Limit) -> Text {
  claim result == wording.limit_text(limit.pages, limit.bytes)

  var amounts = List<Text>()
  if limit.pages is some(pages) { amounts.push(counted(pages, "page")) }
  if limit.bytes is some(bytes) { amounts.push(counted(bytes, "byte")) }
  amounts.join(", ")
}

pub fn describe_refusal(manifest: Manifest, problem: TooLarge) -> Text {
  proved require is_true_front(manifest, problem.front)
  claim result == wording.refusal_text(manifest, problem)

  entries = describe_entries(problem.front)
  limit = manifest.max_volume()
  if limit.is_reached_by(problem.front.size) {
    series = series_of(manifest, problem.part.document)
    return "The cover and index leave no room for documents in a {series.name} volume. "
      + "With an index of {entries} "
      + "they need {describe_size(problem.front.size)}, and the limit is {describe_limit(limit)}."
  }

  needed = problem.front.size.plus(problem.part.span.size())
  "{describe_part(manifest, problem.part)} doesn't fit in a volume, and has no permitted break. "
    + "With the cover and an index of {entries} "
    + "it needs {describe_size(needed)}, and the limit is {describe_limit(limit)}."
}
