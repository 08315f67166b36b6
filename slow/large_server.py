#!/usr/bin/env python3
"""Runs a campaign of 500,000 backers through the built server, with each kind of name in CROWDS.

The gate doesn't run this, since each kind takes a few minutes and some gigabytes of memory. Run it from
the project's top, with the kinds to try or with none for all of them. It prints how long each call took.
"""
import csv
import io
import os
import subprocess
import sys
import tempfile
import time
from collections import Counter, namedtuple
from contextlib import contextmanager
from pathlib import Path
from urllib.error import HTTPError

TOP = Path(__file__).resolve().parent.parent
sys.path.insert(0, str(TOP / "test"))
from served import PASSWORD, Person, launch, start_server, wait_until_ready

BACKER_COUNT = 500_000
QUANTITIES = [166_667, 166_667, 166_666]

# `name` and `email` are given a backer's number. That backer ranks only version number % 3.
Crowd = namedtuple("Crowd", "versions name email")


def spelled(number, digits):
    return "".join(digits[int(digit)] for digit in f"{number:06}")


CROWDS = {
    "english": Crowd(
        ["Forest green, large, with titanium legs", "Midnight blue, small, with titanium legs", "Burnt orange, large, with folding legs"],
        lambda n: f"Alexandra Johnson {n}",
        lambda n: f"alexandra.johnson.{n}@example.com",
    ),
    "russian": Crowd(
        ["Ж" * 39 + letter for letter in "абв"],
        lambda n: "Ж" * 94 + spelled(n, "АБВГДЕжзик"),
        lambda n: f"johnson.{n}@{'b' * 23}.example.com".rjust(100, "a"),
    ),
    # Each text has as many bytes as its limit allows.
    "longest": Crowd(
        ["🔥" * 39 + letter for letter in "🌲🌊🍊"],
        lambda n: "𐐀" * 94 + spelled(n, "𐐁𐐂𐐃𐐄𐐅𐐆𐐇𐐈𐐉𐐊"),
        lambda n: f"johnson.{n}".rjust(64, "a") + "@" + ("b" * 58 + ".") * 3 + "bbbb.example",
    ),
}


@contextmanager
def serving():
    server = start_server()
    try:
        wait_until_ready()
        yield
    finally:
        server.kill()
        server.wait()


def timed(what, call, limit=30):
    start = time.monotonic()
    result = call()
    seconds = time.monotonic() - start
    print(f"  {seconds:5.2f} s  {what}", flush=True)
    assert seconds < limit
    return result


def status_of(call):
    try:
        call()
        return 200
    except HTTPError as refusal:
        return refusal.code


def signed_in(email):
    person = Person("")
    person.call("account/sign_in", email=email, password=PASSWORD)
    return person


def sheet_rows(person, id, file):
    with person.browser.open(f"{os.environ['URL']}/downloads/{id}/{file}", timeout=60) as reply:
        return list(csv.reader(io.TextIOWrapper(reply, "utf-8-sig", newline="")))[1:]


def fill(crowd, id):
    lines = "".join(f"{crowd.name(n)}\t{crowd.email(n)}\t{id}\t{n % 3}\n" for n in range(BACKER_COUNT))
    settings = {**os.environ, "SMTP": "log", "DATA": "data"}
    with open("fill.log", "w") as log:
        subprocess.run([TOP / "tmp/fill"], input=lines.encode(), env=settings, stderr=log, check=True)


def check_order(crowd, ann, id):
    order = timed("the order", lambda: ann.call("orders/get", id=id))
    assert [(line["version"]["name"], line["quantity"]) for line in order["lines"]] == list(zip(crowd.versions, QUANTITIES))
    assert float(order["sales"]) == 5_000_000 and order["left_out"] == 0
    rows = timed("the factory's spreadsheet", lambda: sheet_rows(ann, id, "order.csv"))
    assert [(row[1], int(row[4])) for row in rows] == list(zip(crowd.versions, QUANTITIES))
    rows = timed("the backers' spreadsheet", lambda: sheet_rows(ann, id, "backers.csv"))
    assert Counter(map(tuple, rows)) == Counter((crowd.name(n), crowd.email(n), crowd.versions[n % 3]) for n in range(BACKER_COUNT))


def page_of(person, id, **query):
    return person.call("recipients/page", id=id, query=query)


def check_pages(crowd, ann, id):
    for sort in ["name", "-email", "version"]:
        page = timed(f"the last page by {sort}", lambda: page_of(ann, id, sort=sort, page=500, page_size=1000))
        assert page["total"] == BACKER_COUNT and len(page["rows"]) == 1000
    page = timed("a search of backers", lambda: page_of(ann, id, search="johnson.499999@"))
    assert [(it["email"], it["version"]) for it in page["rows"]] == [(crowd.email(499_999), crowd.versions[1])]
    page = timed("a search that finds them all", lambda: page_of(ann, id, search="johnson example"))
    assert page["total"] == BACKER_COUNT
    page = timed("one version", lambda: page_of(ann, id, filter="version:" + crowd.versions[2].replace(",", "%2C")))
    assert page["total"] == QUANTITIES[2] and {it["version"] for it in page["rows"]} == {crowd.versions[2]}


def check_refusals(crowd, id):
    for other, status in [(signed_in(crowd.email(0)), 403), (signed_in("admin@example.com"), 403), (Person("visitor"), 401)]:
        assert status_of(lambda: other.call("orders/get", id=id)) == status
        assert status_of(lambda: page_of(other, id, page=2)) == status
        assert status_of(lambda: page_of(other, id, search="johnson")) == status
        for file in ["order.csv", "backers.csv"]:
            assert status_of(lambda: sheet_rows(other, id, file)) == status


def check_people(crowd, ann, id):
    admin, fay, sam = signed_in("admin@example.com"), Person("fay").join().confirm(), Person("sam").join().confirm()
    fay.call("rankings/save", id=id, seen=[], ranking=[0])

    def quickly(export, **arguments):
        return timed(f"{export} {arguments}", lambda: admin.call(export, **arguments), limit=2)

    def found(**arguments):
        return quickly("people/list", **arguments)["people"]

    sam_id, fay_id = [person["id"] for person in found()[:2]]
    assert [person["email"] for person in found(search="JOHNSON.499999@")] == [crowd.email(499_999)]
    assert found(search="nobody-here") == []
    assert [person["id"] for person in found(search="fay@")] == [fay_id]
    assert quickly("people/open_campaign_count", id=fay_id) == 0
    quickly("people/set_disabled", id=fay_id, is_disabled=True)
    assert quickly("people/discard_count", id=fay_id) == 1
    quickly("people/discard_rankings", id=fay_id, stated=1)
    quickly("people/set_role", id=sam_id, role="staff")
    quickly("people/invite", name="zed", email="zed@example.com", role="member")
    assert [person["name"] for person in found(group="team")] == ["zed", "sam", "Admin"]
    for arguments in [{}, dict(search="fay@"), dict(group="team")]:
        assert status_of(lambda: ann.call("people/list", **arguments)) == 403


def try_crowd(crowd):
    versions = [dict(id=n, name=name, detail="", color="#c2410c", price=10, minimum=10) for n, name in enumerate(crowd.versions)]
    offer = dict(title="Stove", pitch="", currency="usd", versions=versions)
    with serving():
        ann = Person("ann").join().confirm()
        deadline = launch(ann, offer)
    fill(crowd, deadline["id"])
    with serving():
        check_people(crowd, ann, deadline["id"])
        timed("closing", lambda: ann.call("running/close_now", seen=deadline, stated=0))
        check_order(crowd, ann, deadline["id"])
        check_pages(crowd, ann, deadline["id"])
        check_refusals(crowd, deadline["id"])


def main():
    for source, program in [("src/main.stet", "tmp/main"), ("slow/fill.stet", "tmp/fill")]:
        subprocess.run(["stet", "build", source, "-o", program], cwd=TOP, check=True, stdout=subprocess.DEVNULL)
    port = os.environ.setdefault("PORT", "8310")
    os.environ.update(PROGRAM=str(TOP / "tmp/main"), URL=f"http://127.0.0.1:{port}")
    for kind in sys.argv[1:] or CROWDS:
        print(kind, flush=True)
        with tempfile.TemporaryDirectory() as folder:
            os.chdir(folder)
            try_crowd(CROWDS[kind])


main()
