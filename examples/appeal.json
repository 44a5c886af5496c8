{
  "volume_limit": {"pages": 12, "bytes": 2000000},
  "submission_limit": {"bytes": 2500000},
  "cover": {"pages": 1, "bytes": 40000},
  "index": {"lists": "volume", "entries_per_page": 2, "bytes_per_page": 15000},
  "documents": [
    {"title": "Complaint", "sealed": false, "page_bytes": [52000, 48000, 31000]},
    {"title": "Medical records", "sealed": true, "page_bytes": [410000, 395000]},
    {
      "title": "Trial transcript",
      "sealed": false,
      "page_bytes": [
        30000, 30000, 30000, 30000, 30000, 30000, 30000,
        30000, 30000, 30000, 30000, 30000, 30000, 30000
      ],
      "break_after": [4, 6, 11]
    },
    {
      "title": "Exhibit A, photographs",
      "sealed": false,
      "page_bytes": [900000, 950000],
      "break_anywhere": true
    },
    {"title": "Judgment", "sealed": false, "page_bytes": [45000]}
  ]
}
