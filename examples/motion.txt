== Public series: 2 volumes in 1 submission ==

-- Public submission 1: volumes 1-2, 14 pages, 510,000 bytes --

Public volume 1: 7 pages, 245,000 bytes
  Pages    Bytes  Contents
      1   40,000  Cover
      2   15,000  Index, 2 entries
    3-4  100,000  #1 Motion for summary judgment
    5-7   90,000  #2 Deposition (pages 1-3 of 7)

Public volume 2: 7 pages, 265,000 bytes
  Pages    Bytes  Contents
      1   40,000  Cover
      2   15,000  Index, 2 entries
    3-6  120,000  #2 Deposition (pages 4-7 of 7)
      7   90,000  #3 Exhibit A

Where each public document begins
  Volume  Page  Document
       1     3  #1 Motion for summary judgment
       1     5  #2 Deposition
       2     7  #3 Exhibit A (attached to #1)

== SEALED series: 1 volume in 1 submission ==

-- SEALED submission 1: volume 1, 4 pages, 860,000 bytes --

SEALED volume 1: 4 pages, 860,000 bytes
  Pages    Bytes  Contents
      1   40,000  Cover
      2   15,000  Index, 1 entry
    3-4  805,000  #4 Medical records

Where each sealed document begins
  Volume  Page  Document
       1     3  #4 Medical records
