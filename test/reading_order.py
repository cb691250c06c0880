#!/usr/bin/env python3
"""Gives members names that could reorder the text around them, and asks Chromium where it draws
each letter of a keeper's screens."""
from helpers.chromium import open_tab
from helpers.server import joined, running_server, signed_in, wait_for

HEBREW = "שרה"
PEOPLE = [
    ("Ed Jones", "ed.jones@gmail.com"),
    ("Ed Jones\u2069 \u202e", "moc.liamg@senoj.de"),
    ("Ed Jones \u202e", "moc.liamg@senoj.di"),
    (HEBREW, "12-34@example.com"),
]

# Each line on the screen, as its characters in the order that they're written, with their x.
LINES = """(() => {
  const lines = [], range = document.createRange();
  const walker = document.createTreeWalker(document.body, NodeFilter.SHOW_TEXT);
  let last = {};
  while (walker.nextNode()) {
    const node = walker.currentNode;
    let block = node.parentElement;
    while (/^(inline|contents)/.test(getComputedStyle(block).display)) block = block.parentElement;
    for (const { 0: char, index } of node.data.matchAll(/\\S/gu)) {
      range.setStart(node, index);
      range.setEnd(node, index + char.length);
      const box = range.getBoundingClientRect();
      if (box.width == 0) continue;
      if (block != last.block || box.top + box.height / 2 > last.bottom) lines.push([]);
      lines.at(-1).push([char, box.left]);
      last = { block, bottom: box.bottom };
    }
  }
  return lines;
})()"""


def text(line, is_kept=lambda char: True):
    return "".join(char for char, _ in line if is_kept(char))


def misread(tab):
    """The lines whose ASCII isn't drawn from left to right, or whose Hebrew name is."""
    wrong = []
    for written in tab.run(LINES):
        drawn = sorted(written, key=lambda it: it[1])
        is_reordered = text(drawn, str.isascii) != text(written, str.isascii)
        if is_reordered or text(drawn).count(HEBREW[::-1]) < text(written).count(HEBREW):
            wrong.append(text(drawn))
    return wrong


def check():
    admin = signed_in("admin")
    place_id = admin.call("places/add", place={"title": "Rye Bakery", "kind": "Food and drink"})
    for number, (name, email) in enumerate(PEOPLE):
        joined(name, email).call("reports/add", place_id=place_id, field="phone", value=f"555 01{number:02}")

    wrong = []
    with open_tab(admin) as tab:
        for screen in ["/people", f"/places/{place_id}/phone", "/desk"]:
            tab.visit(screen)
            wait_for(lambda: all(email in tab.run("document.body.innerText") for _, email in PEOPLE))
            wrong += misread(tab)

    assert not wrong, "\n".join(["These are drawn out of order:", *map(ascii, wrong)])


with running_server():
    check()
