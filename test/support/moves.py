"""What a player does with scales, and the scales that several scripts use."""
import time

from .chromium import expect_texts, wait_for

CHOSEN = ".choose[aria-pressed=true]"
GONG = ["1:1", "240¢", "335¢", "480¢", "720¢", "960¢", "2:1", "1440¢"]


def scale_link(name, notes):
    return f"/?scale={name}&notes={notes}&root=0&timbre=gong&v=1"


def keep(tab, name):
    tab.click("Keep")
    wait_for(f"{name} on the shelf", lambda: tab.texts(".kept"), lambda names: name in names)


def start_renaming(tab, name, to):
    tab.click(f"Rename {name}")
    wait_for("the field", lambda: tab.evaluate("document.activeElement.tagName"), "INPUT".__eq__)
    tab.evaluate("document.activeElement.select()")
    tab.call("Input.insertText", text=to)


def rename(tab, name, to):
    start_renaming(tab, name, to)
    tab.click("Rename")


def start_removing(tab, name):
    tab.click(f"Remove the scale {name}")
    wait_for("the question", lambda: tab.texts("dialog.confirm"), bool)


def remove(tab, name):
    start_removing(tab, name)
    tab.click("Remove")
    wait_for(f"{name} to go", lambda: tab.texts(".kept"), lambda names: name not in names)


def wait_until_saved(tab):
    """Until then, the page would have the browser ask before it's left."""
    may_leave = "dispatchEvent(new Event('beforeunload', { cancelable: true }))"
    wait_for("the shelf to be saved", lambda: tab.evaluate(may_leave), bool)


def expect_chosen(tab, name, keys):
    """A woken page takes a moment to read the shelf, and the choice has to outlast that."""
    time.sleep(0.5)
    expect_texts(tab, CHOSEN, [name])
    expect_texts(tab, ".key strong", keys)
