{
  "volume_limit": {"pages": 8, "bytes": 2000000},
  "cover": {"pages": 1, "bytes": 40000},
  "index": {"lists": "volume", "lines_per_page": 30, "title_width": 20, "bytes_per_page": 15000},
  "documents": [
    {"title": "Motion for summary judgment", "sealed": false, "page_bytes": [52000, 48000]},
    {
      "title": "Deposition",
      "sealed": false,
      "page_bytes": [30000, 30000, 30000, 30000, 30000, 30000, 30000],
      "break_after": [3, 5]
    },
    {"title": "Exhibit A", "sealed": false, "page_bytes": [90000], "attached_to": 1},
    {"title": "Medical records", "sealed": true, "page_bytes": [410000, 395000]}
  ]
}
