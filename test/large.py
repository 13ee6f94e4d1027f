#!/usr/bin/env python3
"""Runs each command of the built program, $PROGRAM, on ten years of a large center's holds, and on
holds of the largest size. It prints how long each took, and checks what's saved."""
import fcntl
import json
import os
import pty
import random
import select
import struct
import subprocess
import termios
import time

TODAY = int(time.time() // 86400)
DATE = time.strftime("%Y-%m-%d", time.gmtime(TODAY * 86400))
DOWN, RIGHT, PAGE_DOWN, END, CLEAR = "\x1b[B", "\x1b[C", "\x1b[6~", "\x1b[F", "\x15"
ESCAPE = "\x1b[27u"  # Unlike a bare Esc, this can be typed ahead without making the next key Alt.


def booking(hall, first_room, last_room, opens, days, setup_days):
    return {
        "space": {"hall": hall, "first_room": first_room, "last_room": last_room},
        "dates": {"opens": opens, "days": days, "setup_days": setup_days},
    }


def write_book(halls, rooms, bookings, challengers=()):
    numbered = list(enumerate(bookings, 1))
    book = {
        "halls": [[n, {"name": f"Hall {n}", "rooms": rooms}] for n in range(1, halls + 1)],
        "events": [[n, {"name": f"Event {n}"}] for n, _ in numbered],
        "ladder": {
            "holds": [
                [n, {"event": n, "booking": each, "status": "tentative", "ticket": n}]
                for n, each in numbered
            ],
            "next_number": len(bookings) + 1,
            "challenges": [[n, TODAY - 2] for n in challengers],
        },
        "calls": {"last_heard": []},
    }
    with open("book.json", "w") as file:
        json.dump(book, file)


def run(title, keys):
    """Types the keys and quits. Returns the status of each saved hold, by its id."""
    keyboard, terminal = pty.openpty()
    fcntl.ioctl(terminal, termios.TIOCSWINSZ, struct.pack("4H", 50, 160, 0, 0))
    started = time.monotonic()
    program = subprocess.Popen(
        [os.environ["PROGRAM"], "book.json"],
        stdin=terminal, stdout=terminal, stderr=terminal, env={**os.environ, "TZ": "UTC"},
    )
    os.close(terminal)

    def read():
        assert select.select([keyboard], [], [], 60)[0], f"{title}: it has hung"
        try:
            return os.read(keyboard, 65536)
        except OSError:
            return b""  # On Linux, this is how a read says that the terminal has closed.

    try:
        screen = b""
        while b"Ladder" not in screen:
            screen += (output := read())
            assert output, screen

        # It may be midnight by now, so go to the day that the book was made for.
        os.write(keyboard, f"g{DATE}\r{keys}q".encode())
        while output := read():
            screen += output
        assert program.wait() == 0 and b"Panic" not in screen, screen[-2000:]
    finally:
        program.kill()
        os.close(keyboard)

    print(f"{time.monotonic() - started:6.2f} s  {title}")
    with open("book.json") as file:
        return {n: hold["status"] for n, hold in json.load(file)["ladder"]["holds"]}


def try_each_command(count):
    """Holds 1 and 2 have to be the first two in the first room today."""
    run("open", "")
    run("browse 30 keys", (DOWN + RIGHT + PAGE_DOWN) * 10)
    run("list and search the events", f"3{DOWN * 5}/event 1\r")
    run("try a move", f"mwdsSDW{ESCAPE}")
    assert len(run("place a hold", "nNew\r")) == count + 1
    statuses = run("rerank, confirm and tick off", f"{DOWN}+cy ")
    assert statuses[1] == "bumped" and statuses[2] == "confirmed"
    assert run("undo a tick, and tick off again", "2 u ") == statuses
    assert run("release and undo", "ryu") == statuses
    assert 2 not in run("release", "ry")


def try_each_question(halls, rooms, days, others):
    """Puts four holds ahead of the others. The second lacks the first room."""
    leaders = [booking(1, first, rooms - 1, TODAY, days, days) for first in [0, 1, 0, 0]]
    write_book(halls, rooms, leaders + others)
    statuses = run("trade past a third hold, and confirm", f"{DOWN}+ycy")
    assert statuses[1] == "bumped" and statuses[3] == "confirmed"
    assert 3 not in run("release a listed event, and read the calls", f"ry{DOWN * 3}i{DOWN * 3}\r")
    assert run("decline to put a hold back out of turn", f"{DOWN}bn")[4] == "bumped"
    assert run("put it back", f"{DOWN}by")[4] == "tentative"


def let_time_pass(days):
    """Moves every deadline and tick in the file that far into the past."""
    with open("book.json") as file:
        book = json.load(file)
    for challenge in book["ladder"]["challenges"]:
        challenge[1] -= days
    for _, warning in book["calls"]["warnings"]:
        warning["deadline"] -= days
        warning["heard_on"] -= days
    with open("book.json", "w") as file:
        json.dump(book, file)


def try_a_challenge(halls, rooms, days, others, challengers):
    """Hold 3 challenges the two ahead of it. The other challengers are overdue."""
    leaders = [booking(1, 0, rooms - 1, TODAY, days, days)] * 3
    write_book(halls, rooms, leaders + others, challengers)
    run(f"browse 30 keys, with {len(challengers)} challenges overdue", (DOWN + RIGHT + PAGE_DOWN) * 10)
    run("challenge, and tick off two calls", f"{DOWN * 2}h\ry  ")
    run("read the challenges, withdraw one and undo", f"5{DOWN * 3}i\rwyu")
    let_time_pass(5)
    statuses = run("lapse", f"5{END}ly")
    assert 1 not in statuses and 2 not in statuses and len(statuses) == len(others) + 1
    assert run("confirm the challenger", f"5{END}cy")[3] == "confirmed"


def try_clearing(halls, rooms, bookings, days_ago):
    """Moves every hold that far into the past."""
    moved = [{**each, "dates": {**each["dates"], "opens": each["dates"]["opens"] - days_ago}} for each in bookings]
    staying = {n for n, each in enumerate(moved, 1) if each["dates"]["opens"] + each["dates"]["days"] > TODAY}
    write_book(halls, rooms, moved)
    ask = f"3o{CLEAR}{DATE}\r"
    assert len(run(f"clear {len(moved) - len(staying)} events, and undo", f"{ask}yu")) == len(moved)
    assert set(run("page through the question, and clear them", f"{ask}{PAGE_DOWN * 10}y")) == staying


def try_a_tenant(bookings, count):
    """Gives the first event that many holds, one a week, in a hall of its own."""
    write_book(9, 4, [booking(9, 0, 0, TODAY + 7 * n, 1, 0) for n in range(count)] + bookings)
    with open("book.json") as file:
        book = json.load(file)
    for _, hold in book["ladder"]["holds"][:count]:
        hold["event"] = 1
    book["events"][:count] = [[1, {"name": "Tenant"}]]
    with open("book.json", "w") as file:
        json.dump(book, file)
    run(f"confirm {count} holds, undo the tick and the sale, and confirm again", "3/Tenant\rcy uu3cy")
    with open("book.json") as file:
        assert len(json.load(file)["calls"]["last_heard"]) == count


chance = random.Random(1)
bookings = [booking(1, 0, 0, TODAY, 2, 1), booking(1, 0, 3, TODAY, 3, 1)]
while len(bookings) < 10_000:
    first, last = sorted([chance.randrange(4), chance.randrange(4)])
    opens = TODAY + chance.randrange(3650)
    bookings.append(booking(chance.randint(1, 8), first, last, opens, chance.randint(1, 5), chance.randint(0, 3)))
print("10,000 holds on 8 halls")
write_book(8, 4, bookings)
try_each_command(len(bookings))
try_each_question(8, 4, 3, bookings[4:])
later = [each for each in bookings if each["dates"]["opens"] > TODAY + 10]
try_a_challenge(8, 4, 3, later, range(len(later) - 200, len(later)))
try_a_tenant(bookings, 520)
try_clearing(8, 4, bookings, 365)
try_clearing(8, 4, bookings, 3660)

print("5 holds, each on 26 rooms for 366 days and 366 setup days")
write_book(1, 26, [booking(1, 0, 25, TODAY, 366, 366)] * 5)
try_each_command(5)
try_each_question(1, 26, 366, [booking(1, 0, 25, TODAY, 366, 366)])
try_a_challenge(1, 26, 366, [booking(1, 0, 25, TODAY, 366, 366)] * 2, [])
try_clearing(1, 26, [booking(1, 0, 25, TODAY + n, 366, 366) for n in range(5)], 368)
