#!/usr/bin/env python3
"""Plans a record of about a million pages with $PROGRAM, and assembles it from the printed plan."""
import json
import os
import random
import re
import subprocess

MAX_PAGES, MAX_BYTES = 3000, 150_000_000
SUBMISSION_BYTES, SUBMISSION_VOLUMES = 500_000_000, 5
COVER_PAGES, COVER_BYTES = 2, 80_000
ENTRIES_PER_PAGE, INDEX_PAGE_BYTES = 25, 15_000


def make_documents():
    rng = random.Random(1)
    documents = []
    for number in range(10_000):
        pages = rng.randint(1500, 9000) if number % 80 == 0 else rng.randint(1, 70)
        largest = rng.choice([40_000, 200_000])
        documents.append({
            "title": "Exhibit",
            "sealed": rng.random() < 0.1,
            "page_bytes": [rng.randint(5000, largest) for _ in range(pages)],
            "break_after": list(range(20, pages, 20)),
        })
    return documents


def read_volumes(section):
    """Returns each volume's submission, heading, index entries and rows of contents."""
    volumes = []
    for line in section.splitlines():
        if found := re.match(r"-- \w+ submission (\d+):", line):
            submission = int(found[1])
        elif found := re.fullmatch(r"\w+ volume (\d+): (\d+) pages, (\d+) bytes", line):
            assert int(found[1]) == len(volumes) + 1
            size = (int(found[2]), int(found[3]))
            volumes.append({"submission": submission, "size": size, "rows": []})
        elif found := re.search(r"Index (\d+) entr", line):
            volumes[-1]["entries"] = int(found[1])
        elif found := re.fullmatch(r" +(\d+)\S* +\d+  #(\d+) Exhibit(?: \(\w+ ([\d-]+) of \d+\))?", line):
            volumes[-1]["rows"].append((int(found[1]), int(found[2]) - 1, found[3]))
    return volumes


def front_matter(entries):
    index_pages = -(-entries // ENTRIES_PER_PAGE)
    return COVER_PAGES + index_pages, COVER_BYTES + index_pages * INDEX_PAGE_BYTES


def check_series(section, documents, sealed, lists):
    assembly, locations = section.split("Where each")
    volumes = read_volumes(re.sub(r"(?<=\d),(?=\d)|(?<=Index),", "", assembly))
    all_parts = sum(len(volume["rows"]) for volume in volumes)
    alone_pages, alone_bytes = front_matter(all_parts if lists == "series" else 1)
    assembled, beginnings, submissions = [], [], {}
    for volume_number, volume in enumerate(volumes, 1):
        assert volume["entries"] == (all_parts if lists == "series" else len(volume["rows"]))
        pages, size = front_matter(volume["entries"])
        for first_page, number, piece in volume["rows"]:
            page_bytes = documents[number]["page_bytes"]
            start, end = 0, len(page_bytes)
            if piece:
                assert alone_pages + end > MAX_PAGES or alone_bytes + sum(page_bytes) > MAX_BYTES
                start, end = int(piece.split("-")[0]) - 1, int(piece.split("-")[-1])
            if start == 0:
                beginnings.append((str(volume_number), str(pages + 1), str(number + 1)))
            else:
                assert start in documents[number]["break_after"]
            assert first_page == pages + 1
            assembled += [(number, page) for page in range(start, end)]
            pages += end - start
            size += sum(page_bytes[start:end])
        assert volume["size"] == (pages, size) and pages <= MAX_PAGES and size <= MAX_BYTES
        submissions.setdefault(volume["submission"], []).append(size)

    assert assembled == [
        (number, page)
        for number, document in enumerate(documents) if document["sealed"] == sealed
        for page in range(len(document["page_bytes"]))
    ]
    assert re.findall(r"(\d+) +(\d+)  #(\d+)", locations) == beginnings
    for sizes in submissions.values():
        assert len(sizes) <= SUBMISSION_VOLUMES and sum(sizes) <= SUBMISSION_BYTES


documents = make_documents()
for lists in ["volume", "series"]:
    with open("record.json", "w") as file:
        json.dump({
            "volume_limit": {"pages": MAX_PAGES, "bytes": MAX_BYTES},
            "submission_limit": {"bytes": SUBMISSION_BYTES, "volumes": SUBMISSION_VOLUMES},
            "cover": {"pages": COVER_PAGES, "bytes": COVER_BYTES},
            "index": {
                "lists": lists,
                "entries_per_page": ENTRIES_PER_PAGE,
                "bytes_per_page": INDEX_PAGE_BYTES,
            },
            "documents": documents,
        }, file)
    printed = subprocess.check_output([os.environ["PROGRAM"], "record.json"], text=True, timeout=60)
    public, sealed = printed.split("== SEALED series")
    check_series(public, documents, False, lists)
    check_series(sealed, documents, True, lists)
