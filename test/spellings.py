#!/usr/bin/env python3
"""Runs the built server on texts that Python's Unicode tables say are spellings of each other."""
import random
from unicodedata import combining, normalize
from urllib.parse import quote

from charity import END, add_item, add_project
from serving import PORT, running, send, wait_for_server

# Each character that Unicode can also store another way, and one Korean syllable in a hundred.
COMPOSED = [chr(code) for code in range(0x30000)
            if normalize("NFD", chr(code)) != chr(code) and (code % 100 == 0 or not 0xAC00 <= code <= 0xD7A3)]
JOINED = {}
for letter in COMPOSED:
    JOINED.setdefault(normalize("NFD", letter), []).append(letter)

# Each row is some letters and marks of one script, which can join or be put in another order.
SCRIPTS = [
    "eEo\u0301\u0302\u0323\u031b\u0308\u034f",
    "αΑι\u0301\u0308\u0313\u0345",
    "\u091c\u0928\u093c\u094d\u093e\u0951",
    "\u0995\u09a1\u09bc\u09c7\u09be\u09d7",
    "\u0c95\u0cc6\u0cc2\u0cd5\u0ccd",
    "\u0d9a\u0dd9\u0dcf\u0dca",
    "\u0627\u0628\u0653\u0654\u064e\u0651",
    "\u05d0\u05e9\u05b0\u05b7\u05bc\u05c1",
    "\u0f40\u0fb2\u0fb5\u0f71\u0f72\u0f80",
    "\u0e01\u0e38\u0e48\u0e3a",
    "\u30cf\u30f3\u3099\u309a",
    "\u1112\u1161\u11ab\u1100",
]

rng = random.Random(1)


def respell(text):
    """Returns a random one of the text's spellings."""
    chars = list(normalize("NFD", text))
    for _ in range(3 * len(chars)):
        at = rng.randrange(len(chars))
        pair = chars[at:at + 2]
        if len(pair) == 2 and all(map(combining, pair)) and rng.random() < 0.5:
            changed = pair[::-1]
        else:
            changed = [rng.choice(JOINED.get(normalize("NFD", "".join(pair)), ["".join(pair)]))]
        if normalize("NFD", "".join(changed)) == normalize("NFD", "".join(pair)):
            chars[at:at + 2] = "".join(changed)
    return "".join(chars)


def add_titles(titles):
    """Returns a function that gives the positions of the titles that a word finds."""
    project = add_project(str(rng.random()))
    ids = [add_item(project, [], title) for title in titles]

    def find(word):
        status, page = send("GET", f"/projects/{project}/search?use=print&through={END}&q={quote(word)}")
        assert status == 200 and "next" not in page, page
        assert all(entry["excerpt"] in entry["item"]["title"] for entry in page["cleared"])
        return {ids.index(entry["item"]["id"]) for entry in page["cleared"]}
    return find


def check_every_letter():
    """A letter is found by each of its spellings, and not by a part of one."""
    for start in range(0, len(COMPOSED), 30):
        letters = COMPOSED[start:start + 30]
        title = "".join(f"<{letter}>" for letter in letters)
        find = add_titles([title, normalize("NFD", title), respell(title)])
        for letter in letters:
            apart = normalize("NFD", letter)
            assert find(f"<{rng.choice([letter, apart])}>") == {0, 1, 2}, ascii(letter)
            if len(apart) > 1:
                # It may be another of these letters, in some case.
                is_there = f"<{apart[:-1].lower()}>" in normalize("NFD", title).lower()
                assert find(f"<{apart[:-1]}") == ({0, 1, 2} if is_there else set()), ascii(letter)


def check_random_texts(script):
    """Each text is stored in three spellings, which are found together, by any spelling of a word."""
    texts = ["".join(rng.choices(script, k=rng.randint(2, 7))) for _ in range(25)]
    find = add_titles([title for text in texts for title in [normalize("NFD", text), respell(text), respell(text)]])
    for number, text in enumerate(texts):
        assert 3 * number in find(respell(text)), ascii(text)
        for _ in range(2):
            word = normalize("NFD", text)[rng.randrange(len(text)):][:rng.randint(1, 4)]
            found = find(word)
            assert found == {at - at % 3 + k for at in found for k in range(3)}, ascii(word)
            assert find(respell(word)) == found, ascii(word)


with running(PORT):
    wait_for_server(PORT)
    check_every_letter()
    for script in SCRIPTS:
        check_random_texts(script)
