#!/usr/bin/env python3
"""Makes Export remove a scale without asking, in several ways, and expects each to be refused."""
from support.edits import expect_edits_refused

START = "  fn start() {\n"
LIBRARY = "import ../state/library\n"
RECORDS = 'live records = storage.records<shelf.Kept>("shelf")\n'
ERASE = 'action erase() {\n  skip if running\n\n  _ = await Storage.set_file("shelf/id", none)\n}\n'
WIPE = 'fn wipe() { _ = window.indexed_db.delete_database("files") catch _ { return } }\n'


def export_that(call, imports="", code=""):
    def edit(source):
        return imports + source.replace(START, f"{START}    {call}\n") + f"\n{code}"

    return {"views/export.stet": edit}


expect_edits_refused(
    export_that('@records.remove("id")', "import storage\n", RECORDS),
    "storage.records, which only site/src/state/library may use",
)
expect_edits_refused(export_that("erase()", code=ERASE), "uses Storage.set_file")
expect_edits_refused(export_that("wipe()", code=WIPE), "never uses Storage.set")
expect_edits_refused(export_that('library.remove("id")', LIBRARY), "`confirm` hasn't been called")

DISCARD = "\npub fn discard(id: Str) { @saved.remove(id) }\n"
expect_edits_refused(
    {
        "state/library.stet": lambda source: source + DISCARD,
        **export_that('library.discard("id")', LIBRARY),
    },
    "uses site/src/state/library.discard",
)
