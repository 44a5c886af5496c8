// Where things are in the finished volumes. Here volumes and pages are counted from 1, and a
// volume's page 1 is the first page of its cover.
import ./volumes { Volume }

pub data Beginning { document: Size, volume: Int, page: i128 }

// Returns the page on which each of the volume's parts starts.
pub fn first_pages(volume: Volume) -> List<i128> {
  var pages = List<i128>(), next = volume.front.size.pages + 1
  for part in volume.parts {
    pages.push(next)
    next += part.span.size().pages
  }

  pages
}

pub fn beginnings(volumes: [Volume]) -> List<Beginning> {
  var found = List<Beginning>()
  for index, volume in volumes {
    pages = first_pages(volume)
    for at, part in volume.parts {
      if part.span.start == 0 {
        found.push(Beginning { document: part.document, volume: index + 1, page: pages[at] })
      }
    }
  }

  found
}
