"""Steps through a tab's history, and the changes to the shelf that come between them."""
import time

from .chromium import expect_texts, wait_for

CHOSEN = ".choose[aria-pressed=true]"


def arrive(tab, step):
    """Takes a step that ends on another page, and returns whether that was woken."""
    here = tab.evaluate("window.mark ??= Math.random()")
    step()
    wait_for("another page", lambda: tab.evaluate("window.mark"), lambda mark: mark != here)
    wait_for("the shelf", lambda: tab.texts(".kept, .none-kept"), bool)
    return tab.evaluate("'mark' in window")


def visit(tab, address):
    arrive(tab, lambda: tab.visit(address))


def go(tab, offset):
    return arrive(tab, lambda: tab.evaluate(f"history.go({offset})"))


def wait_until_saved(tab):
    """Until then, the page would have the browser ask before it's left."""
    may_leave = "dispatchEvent(new Event('beforeunload', { cancelable: true }))"
    wait_for("the shelf to be saved", lambda: tab.evaluate(may_leave), bool)


def keep(tab, name):
    tab.click("Keep")
    wait_for(f"{name} on the shelf", lambda: tab.texts(".kept"), lambda names: name in names)
    wait_until_saved(tab)


def remove(tab, name):
    tab.click(f"Remove the scale {name}")
    wait_for("the question", lambda: tab.texts("dialog.confirm"), bool)
    tab.click("Remove")
    wait_for(f"{name} to go", lambda: tab.texts(".kept"), lambda names: name not in names)
    wait_until_saved(tab)


def expect_chosen(tab, name, keys):
    """A woken page takes a moment to read the shelf, and the choice has to outlast that."""
    time.sleep(0.5)
    expect_texts(tab, CHOSEN, [name])
    expect_texts(tab, ".key strong", keys)
