#!/usr/bin/env python3
"""Runs the largest offer through the built server, with backers who all save at once.

The server is killed before closing, and the order is compared with a count and rescues made here.
Its creator then opens as many of those offers as an account may have. A backer of them all has their
rankings discarded, and the creator is disabled.
"""
import random
from concurrent.futures import ThreadPoolExecutor

from served import PASSWORD, Person, launch, start_server, wait_until_ready

VERSION_COUNT, BACKER_COUNT, CAMPAIGN_COUNT = 24, 200, 500
ALLOWANCE = 1_000_000


def largest_offer(minimums):
    versions = [
        dict(id=n, name=f"{n:02}" + "é" * 38, detail="界" * 120, color="#c2410c", price=1_000_000, minimum=minimum)
        for n, minimum in enumerate(minimums)
    ]
    return dict(title="🔥" * 80, pitch="🔥" * 2000, currency="usd", versions=versions)


def count(minimums, rankings):
    """Returns the version that each backer gets, or None."""
    standing = set(range(len(minimums)))
    while True:
        given = [next((choice for choice in ranking if choice in standing), None) for ranking in rankings]
        gaps = [(minimums[version] - given.count(version), -given.count(version), version) for version in standing]
        if not gaps or max(gaps)[0] <= 0:
            return given
        standing.remove(max(gaps)[2])


def rescue(minimums, rankings, given):
    """Returns the version that each backer gets once the allowance has been spent."""

    def spares(given):
        return sum(max(0, minimums[version] - given.count(version)) for version in set(given) - {None})

    while True:
        made, qualifying = set(given) - {None}, []
        for version in set(range(len(minimums))) - made:
            trial = [next((choice for choice in ranking if choice in made | {version}), None) for ranking in rankings]
            added = given.count(None) - trial.count(None)
            if spares(trial) <= ALLOWANCE and added >= max(1, spares(trial) - spares(given)):
                qualifying.append((-added, spares(trial), version, trial))
        if not qualifying:
            return given
        given = min(qualifying)[3]


def id_of(admin, wanted):
    [id] = [person["id"] for person in admin.call("people/list", search=wanted.email)["people"] if person["email"] == wanted.email]
    return id


def discard_all(admin, fake, open_ids, counted_id):
    for id in open_ids:
        fake.call("rankings/save", id=id, seen=[], ranking=list(range(VERSION_COUNT)))
    fake_id = id_of(admin, fake)
    admin.call("people/set_disabled", id=fake_id, is_disabled=True)
    assert admin.call("people/discard_count", id=fake_id) == len(open_ids)
    admin.call("people/discard_rankings", id=fake_id, stated=len(open_ids))
    counts = [admin.call("campaigns/get", id=id)["listing"]["backer_count"] for id in [counted_id, *open_ids]]
    assert counts == [BACKER_COUNT] + [0] * len(open_ids)


def stop_everything(creator, fake, offer, counted_id):
    admin = Person("admin")
    admin.call("account/sign_in", email=admin.email, password=PASSWORD)
    open_ids = [launch(creator, offer)["id"] for _ in range(CAMPAIGN_COUNT - 1)]
    discard_all(admin, fake, open_ids, counted_id)
    id = id_of(admin, creator)
    assert admin.call("people/open_campaign_count", id=id) == CAMPAIGN_COUNT - 1
    admin.call("people/set_disabled", id=id, is_disabled=True)
    admin.call("takedowns/take_down", id=counted_id, reason="🔥" * 500)
    for shelf in ["open", "decided"]:
        assert admin.call("campaigns/browse", shelf=shelf, after="")["listings"] == []


def main():
    dice = random.Random(1)
    minimums = [dice.randint(8, 30) for _ in range(VERSION_COUNT)]
    # Half of them list just one version, or there would be few to rescue.
    sizes = [dice.choice([1, dice.randint(1, VERSION_COUNT)]) for _ in range(BACKER_COUNT)]
    rankings = [dice.sample(range(VERSION_COUNT), size) for size in sizes]
    server = start_server()
    try:
        wait_until_ready()
        people = [Person(f"person{number}").join() for number in range(BACKER_COUNT + 1)]
        creator, *backers = [person.confirm() for person in people]
        deadline = launch(creator, largest_offer(minimums))
        creator.call("allowances/set", id=deadline["id"], change=dict(was=0, now=ALLOWANCE))

        def save(backer, ranking):
            backer.call("rankings/save", id=deadline["id"], seen=[], ranking=ranking)

        with ThreadPoolExecutor(16) as pool:
            list(pool.map(save, backers, rankings))

        server.kill()
        server.wait()
        server = start_server()
        wait_until_ready()
        creator.call("running/close_now", seen=deadline, stated=ALLOWANCE)
        order = creator.call("orders/get", id=deadline["id"])
        listed = creator.call("recipients/page", id=deadline["id"], query=dict(page_size=BACKER_COUNT))["rows"]
        stop_everything(creator, backers[0], largest_offer(minimums), deadline["id"])
    finally:
        server.kill()
        server.wait()

    given = rescue(minimums, rankings, count(minimums, rankings))
    expected = {backer.email: version for backer, version in zip(backers, given) if version is not None}
    assert {it["email"]: int(it["version"][:2]) for it in listed} == expected
    quantities = {line["version"]["id"]: line["quantity"] for line in order["lines"]}
    assert quantities == {version: max(given.count(version), minimums[version]) for version in expected.values()}
    assert 1 < len(quantities) < VERSION_COUNT
    assert sum(line["spares"] > 0 for line in order["lines"]) > 1


main()
