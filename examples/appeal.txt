== Public series: 3 volumes in 2 submissions ==

-- Public submission 1: volumes 1-2, 21 pages, 661,000 bytes --

Public volume 1: 11 pages, 366,000 bytes
  Pages    Bytes  Contents
      1   40,000  Cover
      2   15,000  Index, 2 entries
    3-5  131,000  #1 Complaint
   6-11  180,000  #3 Trial transcript (pages 1-6 of 14)

Public volume 2: 10 pages, 295,000 bytes
  Pages    Bytes  Contents
      1   40,000  Cover
      2   15,000  Index, 1 entry
   3-10  240,000  #3 Trial transcript (pages 7-14 of 14)

-- Public submission 2: volume 3, 5 pages, 1,950,000 bytes --

Public volume 3: 5 pages, 1,950,000 bytes
  Pages      Bytes  Contents
      1     40,000  Cover
      2     15,000  Index, 2 entries
    3-4  1,850,000  #4 Exhibit A, photographs
      5     45,000  #5 Judgment

Where each public document begins
  Volume  Page  Document
       1     3  #1 Complaint
       1     6  #3 Trial transcript
       3     3  #4 Exhibit A, photographs
       3     5  #5 Judgment

== SEALED series: 1 volume in 1 submission ==

-- SEALED submission 1: volume 1, 4 pages, 860,000 bytes --

SEALED volume 1: 4 pages, 860,000 bytes
  Pages    Bytes  Contents
      1   40,000  Cover
      2   15,000  Index, 1 entry
    3-4  805,000  #2 Medical records

Where each sealed document begins
  Volume  Page  Document
       1     3  #2 Medical records
