#!/usr/bin/env python3
"""Prints the indexes of a large record with $PROGRAM, and types them again from its plan."""
import json
import os
import random
import re
import subprocess
import textwrap

LINES_PER_PAGE, TITLE_WIDTH, MAX_PAGES = 40, 30, 3000
WORDS = "Exhibit to the motion for summary judgment Résumé §".split()


def make_documents(count):
    rng = random.Random(1)
    return [{
        "title": " ".join(rng.choices(WORDS, k=rng.randint(1, 20))),
        "sealed": rng.random() < 0.1,
        "page_bytes": [5000] * (rng.randint(1500, 9000) if at % 80 == 0 else rng.randint(1, 70)),
        "break_anywhere": True,
    } for at in range(count)]


def with_attachments(documents):
    rng = random.Random(2)
    return [
        {**document, "attached_to": rng.randint(1, at)} if at and rng.random() < 0.5 else document
        for at, document in enumerate(documents)
    ]


def without_sealed(documents):
    """Leaves out the sealed documents, and any mention of them."""
    kept, new_numbers = [], {}
    for number, document in enumerate(documents, 1):
        if not document["sealed"]:
            kept.append(dict(document))
            new_numbers[number] = len(kept)
            if (paper := kept[-1].pop("attached_to", None)) in new_numbers:
                kept[-1]["attached_to"] = new_numbers[paper]
    return kept


def run(lists, documents, *options):
    manifest = json.dumps({
        "volume_limit": {"pages": MAX_PAGES},
        "page_numbers": "series",
        "cover": {"pages": 1, "bytes": 80_000},
        "index": {
            "lists": lists,
            "lines_per_page": LINES_PER_PAGE,
            "title_width": TITLE_WIDTH,
            "bytes_per_page": 15_000,
        },
        "documents": documents,
    })
    command = [os.environ["PROGRAM"], *options, "-"]
    return subprocess.check_output(command, input=manifest, encoding="utf-8", timeout=60)


def read_volumes(name, section, places):
    """Returns each volume's reserved index pages, and the rows of each of its parts' entries.

    Adds where each document begins to places. An entry only points to a paper that's in there.
    """
    papers = dict(re.findall(r"#(\d+) .* \(attached to #(\d+)\)", section))
    volumes, next_page = [], 1
    rows = re.findall(r"(?m)^ +(\d+)-?(\d*) +[\d,]+  (.*)$", section.split("Where each")[0])
    for first, last, contents in rows:
        assert int(first) == next_page
        next_page = int(last or first) + 1
        if contents == "Cover":
            volumes.append({"cover": int(first), "entries": []})
        elif contents.startswith("Index"):
            volumes[-1]["reserved"] = next_page - int(first)
        else:
            number, title, piece = re.fullmatch(r"#(\d+) (.*?)(?: (\(.*\)))?", contents).groups()
            places.setdefault(number, f"{name} volume {len(volumes)}, page {first}")
            top, *rest = textwrap.wrap(title, TITLE_WIDTH) + ([piece] if piece else [])
            if papers.get(number) in places:
                rest.append(f"(attached to {places[papers[number]]})")
            entry = [(len(volumes), first, top)] + [("", "", line) for line in rest]
            volumes[-1]["entries"].append(entry)
        assert next_page - volumes[-1]["cover"] <= MAX_PAGES
    return volumes


def type_table(rows):
    rows = [("Volume", "Page", "Document")] + rows
    width = max(len(page) for _, page, _ in rows)
    return "".join(f"  {volume:>6}  {page:>{width}}  {line}\n" for volume, page, line in rows)


def type_tables(entries):
    pages = [[]]
    for entry in entries:
        if len(pages[-1]) + len(entry) > LINES_PER_PAGE:
            pages.append([])
        pages[-1] += entry
    return [type_table(rows) for rows in pages]


def type_indexes(name, section, lists, places):
    volumes = read_volumes(name, section, places)
    whole_series = type_tables([entry for volume in volumes for entry in volume["entries"]])
    pages = []
    for number, volume in enumerate(volumes, 1):
        tables = whole_series if lists == "series" else type_tables(volume["entries"])
        assert len(tables) == volume["reserved"]
        for page, table in enumerate(tables, 1):
            pages.append(f"{name} volume {number}, index page {page} of {len(tables)}\n{table}")
    assert pages
    return "\f".join(pages)


def check_indexes(lists, documents):
    public, sealed = run(lists, documents).split("== SEALED series")
    places = {}  # The public indexes are typed first, before any sealed paper's place is known.
    published = run(lists, documents, "--indexes", "public")
    assert published == type_indexes("Public", public, lists, places)
    withheld = run(lists, documents, "--indexes", "sealed")
    assert withheld == type_indexes("SEALED", sealed, lists, places)
    assert run(lists, without_sealed(documents), "--indexes", "public") == published


# 10,000 documents have about a million pages. An index of the series is repeated in every volume,
# so it prints far more for fewer.
for lists, count in [("volume", 10_000), ("series", 2000)]:
    documents = make_documents(count)
    check_indexes(lists, documents)
    check_indexes(lists, with_attachments(documents))
