#!/usr/bin/env python3
"""Runs a book of 10,000 lines through the built program, and checks its picking lists by a count of
its own, without pages and with them. Then it types into that book, times the keys, and stops it in
the middle of some. It keeps the whole book as one printing, and then gives it pages. Last, it numbers
a page for each line."""
import collections, fcntl, json, os, pty, random, re, select, struct, subprocess, termios, time

PROGRAM = os.environ["PROGRAM"]
WORDS = "the quick brown fox jumps over a lazy dog office waffle fine fly off stone press ink".split()
JOINED = ["ff", "fi", "fl", "ffi", "ffl"]
CTRL_END, ASK_DEPTH, TOGGLE_NUMBERS, TOGGLE_BREAK, QUIT = b"\x1b[1;5F", b"\x04", b"\x06", b"\x0c", b"\x11"

rng = random.Random(1)
lines = [" ".join(rng.choices(WORDS, k=12)) for _ in range(10_000)]
owned = {letter: 400 for letter in "abcdefghijklmnopqrstuvwxyz"} | {sort: 20 for sort in JOINED}
tied = {"e": 150, "ffi": 20}

os.makedirs("shop/jobs/book")
with open("shop/shop.json", "w") as file:
    menu = {"job": "menu", "printing": 1, "typefaces": [{"typeface": 1, "pieces": tied}]}
    json.dump({"typefaces": [{"number": 1, "name": "Caslon", "pieces": owned}], "standing": [menu]}, file)


def write_book(**paging):
    with open("shop/jobs/book/copy.json", "w") as file:
        json.dump({"passages": [{"typeface": 1, "text": "\n".join(lines) + "\n"}], **paging}, file)


# On a page of this book only the e's can run out, and no joined piece has one.
def fits(first, last):
    return "".join(lines[first - 1 : last]).count("e") <= owned["e"] - tied["e"]


breaks = set(rng.sample(range(2, len(lines) + 1), 100))
write_book(depth=50, breaks=sorted(breaks))
tops = [1]
for line in range(2, len(lines) + 1):
    if line in breaks or line - tops[-1] == 50:
        tops.append(line)
tops.append(len(lines) + 1)

started = time.monotonic()
printed = subprocess.run([PROGRAM, "shop", "book", "--print"], capture_output=True, check=True).stdout.decode()
print(f"{len(tops) - 1} pages in {time.monotonic() - started:.2f} s")
marked = re.findall(r"^-- page (\d+) --\n(?:\[Caslon\]\n)? *(\d+) ", printed, re.M)
assert [(int(number), int(top)) for number, top in marked] == list(enumerate(tops[:-1], 1))
overfull = {number for number in range(1, len(tops)) if not fits(tops[number - 1], tops[number] - 1)}
assert 0 < len(overfull) < len(tops) - 1
assert {int(number) for number in re.findall(r"^Only part of page (\d+)", printed, re.M)} == overfull
for first, last in re.findall(r"^Pages (\d+) to (\d+)$", printed, re.M):
    assert overfull.isdisjoint(range(int(first), int(last) + 1))

write_book()
started = time.monotonic()
printed = subprocess.run([PROGRAM, "shop", "book", "--print"], capture_output=True, check=True)
lists = printed.stdout.decode().split("\f")
print(f"{len(lists)} picking lists in {time.monotonic() - started:.2f} s")

next_line = 1
for listed in lists:
    first, last = re.search(r"^Lines? (\d+)(?: to (\d+))?,", listed, re.M).groups()
    first, last = int(first), int(last or first)
    assert first == next_line, listed
    next_line = last + 1

    counts = listed.split("\nCaslon\n")[1].split("  Set ")[0].split("\n\n")[0]
    letters = collections.Counter()
    for sort, count in re.findall(r"([a-z]+) +(\d+)", counts):
        assert int(count) <= owned[sort] - tied.get(sort, 0), listed
        letters.update(sort * int(count))
    assert letters == collections.Counter("".join(lines[first - 1 : last]).replace(" ", "")), listed
assert next_line == len(lines) + 1


def open_book():
    terminal, child_side = pty.openpty()
    fcntl.ioctl(terminal, termios.TIOCSWINSZ, struct.pack("HHHH", 24, 80, 0, 0))
    editor = subprocess.Popen(
        [PROGRAM, "shop", "book"], stdin=child_side, stdout=child_side, stderr=child_side,
        env=os.environ | {"TERM": "xterm"},
    )
    os.close(child_side)
    return terminal, editor


def wait_for(text):
    seen = b""
    while text not in seen:
        assert select.select([terminal], [], [], 30)[0], f"it didn't show {text}"
        seen += os.read(terminal, 65536)


def saved_copy():
    with open("shop/jobs/book/copy.json") as file:
        return json.load(file)["passages"][0]["text"]


terminal, editor = open_book()
try:
    wait_for(b"First shortage")
    started = time.monotonic()
    os.write(terminal, CTRL_END + b"\r" + b"a" * 19 + b"Z")
    wait_for(b"flagged")
    print(f"{(time.monotonic() - started) / 22 * 1000:.0f} ms a key")
    os.write(terminal, QUIT)
    wait_for(b"\x1b[?1049l")
    assert editor.wait(30) == 0
finally:
    editor.kill()

assert saved_copy() == "\n".join(lines + ["a" * 19 + "Z\n"])

# A signal gives the editor too little time for this many keys, so it has to save as it goes.
terminal, editor = open_book()
try:
    wait_for(b"First shortage")
    os.write(terminal, b"Q" * 1000)
    deadline = time.monotonic() + 30
    while "Q" not in saved_copy():
        assert time.monotonic() < deadline, "nothing was saved"
        time.sleep(0.05)
    editor.terminate()
    at_signal = saved_copy().count("Q")
    editor.wait(30)
finally:
    editor.kill()

assert saved_copy().count("Q") >= min(at_signal + 1, 1000)


def count_each(count):
    with open("shop/shop.json", "w") as file:
        json.dump({"typefaces": [{"number": 1, "name": "Caslon", "pieces": dict.fromkeys(owned, count)}]}, file)


# The whole book is tied up as one printing, which has to outlast a kill and then fall into parts.
count_each(1_000_000)
terminal, editor = open_book()
try:
    wait_for(b"1 printing")
    os.write(terminal, b"\tt")
    wait_for(b"Tied up")
finally:
    editor.kill()

count_each(40)
started = time.monotonic()
lists = subprocess.run([PROGRAM, "shop", "book", "--print"], capture_output=True).stdout.decode().split("\f")
print(f"{len(lists)} parts of a kept printing in {time.monotonic() - started:.2f} s")
assert len(lists) > 1000 and all(listed.split("\n")[2] == "Tied up already." for listed in lists)

# Ctrl-L has to reach the editor, though a terminal's programs often take it to mean "redraw".
count_each(1_000_000)
terminal, editor = open_book()
try:
    wait_for(b"1 printing")
    os.write(terminal, ASK_DEPTH + b"999\r" + TOGGLE_BREAK)
    wait_for(b"(break)")
    os.write(terminal, QUIT)
    wait_for(b"\x1b[?1049l")
    assert editor.wait(30) == 0
finally:
    editor.kill()

printed = subprocess.run([PROGRAM, "shop", "book", "--print"], capture_output=True).stdout.decode()
rows = printed.split("\n")
assert "\f" not in printed and (rows[1], rows[3]) == ("Pages 1 to 11", "Tied up already, but changed since.")

# With a line to a page there are 10,000 numbers, and it's only their figures that run out.
write_book()
with open("shop/shop.json", "w") as file:
    case = dict.fromkeys(owned, 1_000_000) | dict.fromkeys("0123456789", 3)
    json.dump({"typefaces": [{"number": 1, "name": "Caslon", "pieces": case}]}, file)

terminal, editor = open_book()
try:
    wait_for(b"1 printing")
    os.write(terminal, ASK_DEPTH + b"1\r" + TOGGLE_NUMBERS + QUIT)
    wait_for(b"\x1b[?1049l")
    assert editor.wait(30) == 0
finally:
    editor.kill()

started = time.monotonic()
printed = subprocess.run([PROGRAM, "shop", "book", "--print"], capture_output=True)
print(f"{len(lines)} numbers in {time.monotonic() - started:.2f} s")
assert printed.returncode == 3 and b"left out 10 page numbers" in printed.stderr
numbers = []
for listed in printed.stdout.decode().split("\f"):
    own = re.findall(r"^ *(\d+)  .*\n-- number \1 in Caslon --$", listed, re.M)
    counts = listed.split("\nCaslon\n")[1].split("  Set ")[0].split("\n\n")[0]
    cells = [cell.split() for cell in re.split(r"[|\n]", counts)]
    figures = {sort: int(count) for sort, count in cells if sort.isdigit()}
    assert figures == collections.Counter("".join(own)) and all(count <= 3 for count in figures.values()), listed
    numbers += map(int, own)
assert numbers == [number for number in range(1, 10_000) if number % 1111 != 0]
