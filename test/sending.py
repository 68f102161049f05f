#!/usr/bin/env python3
"""Exports to a real disk, and sends a link from a browser that won't copy it."""
import pathlib
import tempfile
import urllib.parse

from support.chromium import expect_texts, open_tab, wait_for

NAME = "Sléndro & 5 #1"
NOTES = range(-200, 1601, 163)
VOICE = "bell_1260_" + "_".join(["x100.-150"] * 8)
QUERY = f"scale={urllib.parse.quote(NAME)}&notes={'_'.join(map(str, NOTES))}&root=5&timbre={VOICE}&v=1"

with open_tab() as tab, tempfile.TemporaryDirectory() as folder:
    tab.call("Page.setDownloadBehavior", behavior="allow", downloadPath=folder)
    tab.visit(f"/?{QUERY}")
    expect_texts(tab, ".scales .name", [NAME])

    tab.click("Export")
    tab.click("Download")
    file = pathlib.Path(folder, f"{NAME}.scl")
    wait_for(file.name, lambda: list(file.parent.iterdir()), [file].__eq__)
    lines = ["! 1/1 = 233.082 Hz", f"Scale: {NAME}", "11", *(f"{at + 200}.0" for at in NOTES[1:])]
    assert file.read_bytes() == "".join(f"{line}\n" for line in lines).encode(), file.read_bytes()

    tab.evaluate("navigator.clipboard.writeText = () => Promise.reject(); document.execCommand = () => false")
    tab.click("Copy scale link")
    shown = "document.querySelector('dialog textarea')?.value"
    wait_for("the link", lambda: tab.evaluate(shown), lambda link: link == f"{tab.site}/?{QUERY}")
