#!/usr/bin/env python3
"""Gives members names that could reorder the text around them, and asks Chromium where it draws
each letter, on every screen that shows a name."""
import random
import sys
import unicodedata

from helpers.chromium import open_tab
from helpers.server import joined, running_server, signed_in, wait_for

HEBREW = "שרה"
PEOPLE = [
    ("Ed Jones", "ed.jones@gmail.com"),
    ("Ed Jones\u2069 \u202e", "moc.liamg@senoj.de"),
    ("Ed Jones \u202e", "moc.liamg@senoj.di"),
    (HEBREW, "12-34@example.com"),
]

# Unicode orders text by each character's class alone, and by the pairing of brackets. So names are
# drawn from every class. They have no ASCII that shows, which leaves that to the words beside them.
CLASSES = {}
for char in map(chr, range(sys.maxunicode + 1)):
    if unicodedata.category(char) not in ("Cn", "Co", "Cs") and not "!" <= char <= "~":
        CLASSES.setdefault(unicodedata.bidirectional(char), []).append(char)

# Those that open or close a run of text, or end a paragraph, are the likeliest to leak.
STRUCTURE = [char for name in "LRE RLE LRO RLO PDF LRI RLI FSI PDI B S".split() for char in CLASSES[name]]


def drawn_people():
    rng = random.Random(1)
    names = [f"Ж{char}\u202eЖ" for char in STRUCTURE]
    for chars in CLASSES.values():
        others = [rng.choice(rng.choice([STRUCTURE, "（）", *CLASSES.values()])) for _ in range(4)]
        names.append(rng.choice("Жשم") + "".join(others) + rng.choice(chars))
    return [(name, f"{number:02}-0@example.com") for number, name in enumerate(names)]


# Each line in an element, as its characters in the order that they're written, with their x.
LINES = """(selector => {
  const lines = [], range = document.createRange();
  const walker = document.createTreeWalker(document.querySelector(selector), NodeFilter.SHOW_TEXT);
  let last = {};
  while (walker.nextNode()) {
    const node = walker.currentNode;
    let block = node.parentElement;
    while (/^(inline|contents)/.test(getComputedStyle(block).display)) block = block.parentElement;
    for (const { 0: char, index } of node.data.matchAll(/\\S/gu)) {
      range.setStart(node, index);
      range.setEnd(node, index + char.length);
      const box = range.getBoundingClientRect();
      if (box.width == 0) continue;
      if (block != last.block || box.top + box.height / 2 > last.bottom) lines.push([]);
      lines.at(-1).push([char, box.left]);
      last = { block, bottom: box.bottom };
    }
  }
  return lines;
})"""


def text(line, is_kept=lambda char: True):
    return "".join(char for char, _ in line if is_kept(char))


def misread(tab, selector):
    """The lines whose ASCII isn't drawn from left to right, or whose Hebrew name is."""
    wrong = []
    for written in tab.run(f"{LINES}('{selector}')"):
        drawn = sorted(written, key=lambda it: it[1])
        is_reordered = text(drawn, str.isascii) != text(written, str.isascii)
        if is_reordered or text(drawn).count(HEBREW[::-1]) < text(written).count(HEBREW):
            wrong.append(text(drawn))
    return wrong


def fill(admin, people):
    """Each is a keeper who has a correction waiting, has said no to another's, and has struck a report."""
    place_id = admin.call("places/add", place={"title": "Rye Bakery", "kind": "Food and drink"})
    members = [joined(name, email) for name, email in people]
    ids = {person["email"]: person["id"] for person in admin.call("people/list")}
    for number, member in enumerate(members):
        admin.call("people/set_role", id=ids[people[number][1]], role="keeper")
        member.call("reports/add", place_id=place_id, field="phone", value=f"{100 + number} 555 0199")
        member.call("reports/add", place_id=place_id, field="website", value=f"rye{number}.example")
        preview = member.call("keeping/preview", report={"place_id": place_id, "field": "website", "position": number})
        member.call("keeping/strike", seen=preview, reason="404 there")

    for member in members:
        question = dict(member.call("questions/at_place", place_id=place_id))["phone"][0]
        member.call("questions/deny", question=question)
    return place_id


def press(tab, selector, number=0):
    tab.run(f"document.querySelectorAll(`{selector}`)[{number}].click()")


def is_showing(tab, selector):
    return tab.run(f"!!document.querySelector(`{selector}`)")


def check():
    admin, people = signed_in("admin"), PEOPLE + drawn_people()
    place_id, wrong = fill(admin, people), []
    with open_tab(admin) as tab:
        for screen in ["/people", f"/places/{place_id}/website", f"/places/{place_id}/phone", "/desk"]:
            tab.visit(screen)
            wait_for(lambda: all(email in tab.run("document.body.innerText") for _, email in people))
            wrong += misread(tab, "body")

        for _, email in people:
            tab.run("document.querySelector('[type=search]').select()")
            tab.send("Input.insertText", text=email)
            wait_for(lambda: email in tab.run("document.querySelector('tbody').innerText"))
            wrong += misread(tab, "tbody")

        tab.visit(f"/places/{place_id}/phone")
        for number in range(len(people)):
            press(tab, "[aria-label^=Strike]", number)
            wait_for(lambda: is_showing(tab, "dialog form"))
            wrong += misread(tab, "dialog")
            press(tab, "dialog [type=button]")
            wait_for(lambda: not is_showing(tab, "dialog"))

    assert not wrong, "\n".join([f"{len(wrong)} lines are drawn out of order:", *map(ascii, wrong)])


with running_server():
    check()
