// Writes the plan that the clerk assembles the volumes from.
import unicode
import ./manifest { Manifest, document_name }
import ./paging { Entry }
import ./phrases {
  alignments, describe_entries, describe_part, describe_size, in_columns, named_range, number_range,
  series_heading, with_commas,
}
import ./plan { Plan, SeriesPlan, is_valid_plan }
import ./rules { all_are_fileable, holds_only, has_every_page, is_true_front }
import ./sizes { Extent }
import ./submissions { Submission }
import ./volumes { Series, Volume }
import ./wording

// The empty first column indents the table.
fn contents_row(first_page: i128, size: Extent, contents: Str) -> List<Text> {
  claim wording.is_contents_row(result, first_page - 1, size.pages, size.bytes, contents)

  ["", number_range(first_page, size.pages), with_commas(size.bytes), contents]
}

fn contents_rows(manifest: Manifest, volume: Volume, cover_page: i128) -> List<List<Text>> {
  claim if is_true_front(manifest, volume.front) {
    wording.are_contents_rows(manifest, volume, cover_page - 1, result)
  }

  cover = Extent { pages: manifest.cover.pages, bytes: manifest.cover.bytes }
  index = Extent {
    pages: volume.front.size.pages - cover.pages,
    bytes: volume.front.size.bytes - cover.bytes,
  }

  var rows: List<List<Text>> = [
    ["", "Pages", "Bytes", "Contents"],
    contents_row(cover_page, cover, "Cover"),
    contents_row(cover_page + cover.pages, index, "Index, {describe_entries(volume.front)}"),
  ]
  pages = paging.first_pages(volume, cover_page)
  for at, part in volume.parts {
    rows.push(contents_row(pages[at], part.span.size(), describe_part(manifest, part)))
  }

  rows
}

pub fn contents_table(manifest: Manifest, volume: Volume, cover_page: i128) -> Text {
  claim if is_true_front(manifest, volume.front) {
    any rows: List<List<Text>> {
      wording.are_contents_rows(manifest, volume, cover_page - 1, rows)
        and result == unicode.format_table(rows, alignments)
    }
  }

  in_columns(contents_rows(manifest, volume, cover_page))
}

fn describe_beginning(manifest: Manifest, document: Size) -> Text {
  claim result == wording.beginning_text(manifest, document)

  name = document_name(document, manifest.documents[document].title)
  paper = manifest.documents[document].attached_to else return name
  "{name} (attached to #{paper})"
}

fn beginning_rows(manifest: Manifest, beginnings: [Entry]) -> List<List<Text>> {
  claim wording.are_beginning_rows(manifest, beginnings, result)

  var rows: List<List<Text>> = [["", "Volume", "Page", "Document"]]
  for beginning in beginnings {
    name = describe_beginning(manifest, beginning.part.document)
    rows.push(["", "{beginning.place.volume}", "{beginning.place.page}", name])
  }

  rows
}

pub fn beginnings_table(manifest: Manifest, volumes: [Volume]) -> Text {
  require every volume in volumes {
    every part in volume.parts { part.span.start < part.span.end }
  }

  claim every sealed: Bool {
    if has_every_page(manifest, sealed, volumes) {
      any found: List<Entry>, rows: List<List<Text>> {
        paging.has_every_document(manifest, sealed, found)
          and (every beginning in found {
            paging.begins_at(manifest, volumes, beginning.part.document, beginning.place)
          })
          and wording.are_beginning_rows(manifest, found, rows)
          and result == unicode.format_table(rows, alignments)
      }
    }
  }

  in_columns(beginning_rows(manifest, paging.beginnings(manifest, volumes)))
}

fn add_volume(
  manifest: Manifest,
  series: Series,
  volumes: [Volume],
  at: Size,
  cover_page: i128,
  edit text: Text,
) {
  proved require holds_only(manifest, series.is_sealed, volumes),
    all_are_fileable(manifest, volumes)
  proved require cover_page == 1 + paging.numbered_before(manifest, volumes, at)
  claim text == old text + wording.volume_text(manifest, volumes, at)

  volume = volumes[at]
  text.add("\n{series_heading(series)} volume {at + 1}: {describe_size(volume.size())}\n")
  text.add(contents_table(manifest, volume, cover_page))
}

fn describe_submission(submission: Submission) -> Text {
  "{named_range("volume", submission.start, submission.end)}, {describe_size(submission.size)}"
}

fn add_submission(
  manifest: Manifest,
  series: Series,
  plan: SeriesPlan,
  covers: [i128],
  at: Size,
  edit text: Text,
) {
  proved require is_valid_plan(manifest, series.is_sealed, plan)
  proved require paging.are_cover_pages(manifest, plan.volumes, covers)
  claim text == old text + wording.submission_text(manifest, series.is_sealed, plan, at)

  submission = plan.submissions[at]
  text.add(
    "\n-- {series_heading(series)} submission {at + 1}: {describe_submission(submission)} --\n"
  )
  spec before = text
  for volume_at in submission.start..submission.end {
    invariant text
      == before + wording.volumes_text(manifest, plan.volumes, submission.start, volume_at)

    add_volume(manifest, series, plan.volumes, volume_at, covers[volume_at], edit text)
  }
}

// Of the other series, this gives only papers' numbers, so the public section has no sealed titles.
fn series_section(manifest: Manifest, series: Series, plan: SeriesPlan) -> Text {
  proved require is_valid_plan(manifest, series.is_sealed, plan)
  claim result == wording.series_text(manifest, series.is_sealed, plan)

  totals =
    "{plan.volumes.size.with_noun("volume")} in {plan.submissions.size.with_noun("submission")}"
  var text = "== {series_heading(series)} series: {totals} ==\n"
  spec heading = text
  covers = paging.cover_pages(manifest, plan.volumes)
  for at in 0..plan.submissions.size {
    invariant text == heading + wording.submissions_text(manifest, series.is_sealed, plan, at)

    add_submission(manifest, series, plan, covers, at, edit text)
  }

  text.add("\nWhere each {series.name} document begins\n")
  text.add(beginnings_table(manifest, plan.volumes))
  text
}

pub fn describe_plan(manifest: Manifest, plan: Plan) -> Text {
  proved require is_valid_plan(manifest, false, plan.public),
    is_valid_plan(manifest, true, plan.sealed)
  claim result == wording.plan_text(manifest, plan)

  var sections = List<Text>()
  if not plan.public.volumes.is_empty() {
    sections.push(series_section(manifest, :public, plan.public))
  }

  if not plan.sealed.volumes.is_empty() {
    sections.push(series_section(manifest, :sealed, plan.sealed))
  }

  sections.join("\n")
}
