Public volume 1, index page 1 of 1
  Volume  Page  Document
       1     3  Motion for summary
                judgment
       1     5  Deposition
                (pages 1-3 of 7)
Public volume 2, index page 1 of 1
  Volume  Page  Document
       2     3  Deposition
                (pages 4-7 of 7)
       2     7  Exhibit A
                (attached to Public volume 1, page 3)
