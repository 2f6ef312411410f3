#!/usr/bin/env python3
"""Runs the built server on a real database: the largest and the slowest lines that the limits
allow, several technicians who race to fill the same packets or to send samples, a line of many
multiplications, and full pages of accounts and samples."""
import collections
import json
import os
import subprocess
import time
import urllib.error
import urllib.request
from concurrent.futures import ThreadPoolExecutor

TOKEN = "the admin's token for this script"


def call(method, path, body=None):
    request = urllib.request.Request(
        os.environ["URL"] + path,
        method=method,
        data=None if body is None else json.dumps(body).encode(),
        headers={"authorization": f"Bearer {TOKEN}", "content-type": "application/json"},
    )
    try:
        with urllib.request.urlopen(request, timeout=60) as reply:
            return reply.status, json.loads(reply.read() or "null")
    except urllib.error.HTTPError as refusal:
        return refusal.code, json.loads(refusal.read())


def ok(method, path, body=None):
    status, reply = call(method, path, body)
    assert status < 300, (method, path, status, reply)
    return reply


def wait_until_up():
    for _ in range(300):
        try:
            return ok("GET", "/season")
        except OSError:
            time.sleep(0.1)
    raise TimeoutError("the server didn't start")


def add_trial(lines, season, replicates, plants, priorities):
    design = {"name": "T" * 100, "season": season, "replicates": replicates, "plants_per_plot": plants}
    trial = ok("POST", "/trials", design)["id"]
    for priority in priorities:
        ok("POST", f"/trials/{trial}/sites", {"name": f"{priority:0100}", "priority": priority})
    for line in lines:
        ok("PUT", f"/trials/{trial}/lines/{line}")
    return trial


def fill(line, site):
    path = f"/lines/{line}/sites/{site['site_id']}/packets"
    return call("POST", path, {"packets": site["packets"]})[0]


def insured_plan(name, line, margin, seeds_per_test):
    """Returns the plan under these settings, which have to leave its sites as they are without."""
    def sites_of(plan):
        return plan["packet_list"], [site["site_id"] for site in plan["later_sites"]], plan["dropped_sites"]

    plain = ok("GET", f"/lines/{line}/plan")
    assert not any(site["at_risk"] for site in plain["later_sites"])
    ok("PATCH", f"/lines/{line}", {"harvest_margin_percent": margin, "seeds_per_test": seeds_per_test})
    started = time.time()
    plan = ok("GET", f"/lines/{line}/plan")
    print(f"the {name} plan took {time.time() - started:.2f} s with a margin of {margin} and tests of {seeds_per_test}")
    ok("PATCH", f"/lines/{line}", {"harvest_margin_percent": 0, "seeds_per_test": 0})

    assert sites_of(plan) == sites_of(plain)
    planned = plan["multiplication"]
    assert planned["plants"] - planned["extra_plants"] == plain["multiplication"]["plants"]
    return plan


def largest_line():
    settings = {"name": "largest", "reserve": 10**6, "assumed_germination_percent": 87, "assumed_rate": 1.01}
    line = ok("POST", "/lines", settings)["id"]
    weights = {"grams": 9185.001, "thousand_seed_grams": 1}
    for _ in range(500):
        ok("POST", f"/lines/{line}/lots", weights)
    assert call("POST", f"/lines/{line}/lots", weights)[0] == 409

    add_trial([line], 21, 20, 100_000, range(1, 201))
    trial = add_trial([line], 1, 20, 100_000, range(201, 2001))
    assert call("POST", f"/trials/{trial}/sites", {"name": "one more", "priority": 1})[0] == 409

    for season in [21, 2]:
        ok("PATCH", f"/trials/{trial - 1}", {"season": season})
        started = time.time()
        plan = ok("GET", f"/lines/{line}/plan")
        print(f"the largest plan took {time.time() - started:.2f} s")
        assert len(plan["later_sites"]) == 200
    assert len(plan["packet_list"]) + len(plan["dropped_sites"]) == 1800
    assert plan["dropped_sites"] and plan["multiplication"]
    assert ok("GET", "/plans")["items"] == [plan]
    assert insured_plan("largest", line, 0, 1000)["multiplication"]["extra_plants"] > 0
    assert insured_plan("largest", line, 90, 1000)["later_sites"][-1]["at_risk"]
    assert fill(line, plan["packet_list"][-1]) == 201
    recorded = ok("POST", f"/lines/{line}/multiplications", {"packets": plan["multiplication"]["packets"]})

    # The crop fails, and its harvest takes the place of the last lot.
    ok("DELETE", f"/lots/{ok('GET', f'/lines/{line}/seed')['lots'][-1]['id']}")
    ok("PATCH", f"/lines/{line}", {"ignored_seasons": [1]})
    in_field = ok("GET", f"/lines/{line}/plan")
    ok("POST", f"/lines/{line}/lots", {**weights, "grams": 0, "multiplication_id": recorded["id"]})
    started = time.time()
    plan = ok("GET", f"/lines/{line}/plan")
    print(f"the largest plan after a harvest took {time.time() - started:.2f} s")
    assert len(plan["later_sites"]) == 200 and "multiplication" not in plan
    assert len(plan["dropped_sites"]) > len(in_field["dropped_sites"])

    ok("PATCH", f"/lines/{line}", {"reserve": 10**12})
    plan, stock = ok("GET", f"/lines/{line}/plan"), ok("GET", f"/lines/{line}/seed")
    assert plan["reserve_shortfall"] == stock["reserve_shortfall"] == 10**12 - stock["living"]
    assert len(plan["dropped_sites"]) == 1999


def slowest_line():
    # At the lowest rate that gains anything, a seed lost to rounding takes a hundred more plants to
    # make up. Here the first site needs a multiplication, so every other one sets off that search.
    settings = {"name": "slowest", "reserve": 0, "assumed_germination_percent": 99, "assumed_rate": 1.01}
    line = ok("POST", "/lines", settings)["id"]
    for _ in range(500):
        ok("POST", f"/lines/{line}/lots", {"grams": 4, "thousand_seed_grams": 1})
    add_trial([line], 2, 20, 99_700, [1])
    add_trial([line], 1, 1, 1, range(2, 2001))

    started = time.time()
    plan = ok("GET", f"/lines/{line}/plan")
    print(f"the slowest plan took {time.time() - started:.2f} s")
    assert len(plan["packet_list"]) == 1999 and plan["multiplication"]
    assert ok("GET", f"/plans?after={line - 1}")["items"] == [plan]
    assert insured_plan("slowest", line, 0, 1000)["multiplication"]["extra_plants"] > 0
    assert fill(line, plan["packet_list"][0]) == 201


def most_promised_line():
    # All 2,000 sites are promised, over every later season, and even all of the seed won't insure them.
    settings = {"name": "promised", "reserve": 10**6, "assumed_germination_percent": 87, "assumed_rate": 4}
    line = ok("POST", "/lines", settings)["id"]
    for _ in range(500):
        ok("POST", f"/lines/{line}/lots", {"grams": 250.001, "thousand_seed_grams": 1})
    for season in range(2, 22):
        add_trial([line], season, 20, 100_000, range(1, 101))

    plan = insured_plan("most promised", line, 40, 1000)
    assert len(plan["later_sites"]) == 2000
    assert {site["at_risk"] for site in plan["later_sites"]} == {True, False}
    assert plan["available"] - plan["multiplication"]["plants"] in (0, 1)

    ok("PATCH", f"/lines/{line}", {"harvest_margin_percent": 40, "seeds_per_test": 1000})
    assert ok("GET", f"/plans?after={line - 1}")["items"] == [plan]
    ok("POST", f"/lines/{line}/multiplications", {"packets": plan["multiplication"]["packets"]})
    in_field = ok("GET", f"/lines/{line}/plan")
    assert in_field["later_sites"] == plan["later_sites"] and "multiplication" not in in_field
    assert in_field["reserve_shortfall"] == 0


def racing_technicians():
    lines = []
    for number in range(120):
        settings = {"name": f"B-{number}", "reserve": 100, "assumed_germination_percent": 90}
        lines.append(ok("POST", "/lines", settings)["id"])
        ok("POST", f"/lines/{lines[-1]}/lots", {"grams": 20 + number / 10, "thousand_seed_grams": 40})
    add_trial(lines, 1, 3, 50, range(1, 6))

    plans, after = [], lines[0] - 1
    while after is not None:
        page = ok("GET", f"/plans?after={after}")
        plans += page["items"]
        after = page.get("next")
    assert [plan["line_id"] for plan in plans] == lines

    # Every site is sent twice.
    jobs = [(plan["line_id"], site) for plan in plans for site in plan["packet_list"] for _ in range(2)]
    started = time.time()
    with ThreadPoolExecutor(8) as pool:
        statuses = collections.Counter(pool.map(lambda job: fill(*job), jobs))
    print(f"{len(jobs)} fillings took {time.time() - started:.2f} s")
    assert jobs and statuses == {201: len(jobs) // 2, 409: len(jobs) // 2}, statuses

    for plan in plans:
        stock = ok("GET", f"/lines/{plan['line_id']}/seed")
        [lot] = stock["lots"]
        assert lot["seeds_harvested"] - lot["seeds_left"] == len(plan["packet_list"]) * 3 * 56
        assert stock["living"] >= 100 > (lot["seeds_left"] - 3 * 56) * 0.9


def sampled_line():
    # Each of 500 lots has room for ten of the largest samples, but the reserve leaves room for 510.
    settings = {"name": "sampled", "reserve": 4490 * 10**6, "assumed_germination_percent": 100}
    line = ok("POST", "/lines", settings)["id"]
    weights = {"grams": 10**7, "thousand_seed_grams": 1000}
    lots = [ok("POST", f"/lines/{line}/lots", weights)["id"] for _ in range(500)]
    add_trial([line], 1, 20, 100_000, range(1, 601))
    before = ok("GET", f"/lines/{line}/seed"), ok("GET", f"/lines/{line}/plan")

    def send(lot):
        return call("POST", f"/lots/{lot}/samples", {"recipient": "🌱" * 100, "seeds": 10**6})

    started = time.time()
    replies = [send(lot) for lot in lots]
    print(f"{len(replies)} samples of the largest line took {time.time() - started:.2f} s")
    with ThreadPoolExecutor(8) as pool:
        replies += pool.map(send, lots[:40])
    statuses = collections.Counter(status for status, _ in replies)
    assert statuses == {201: 510, 409: 30}, statuses

    plan = ok("GET", f"/lines/{line}/plan")
    assert plan["available"] == plan["reserve_shortfall"] == 0 and len(plan["dropped_sites"]) == 600

    pages = [ok("GET", f"/lines/{line}/samples?limit=500")]
    while "next" in pages[-1]:
        pages.append(ok("GET", f"/lines/{line}/samples?limit=500&after={pages[-1]['next']}"))
    sent = sorted((reply for status, reply in replies if status == 201), key=lambda sample: sample["id"])
    assert [sample for page in pages for sample in page["items"]] == sent

    for sample in sent:
        ok("DELETE", f"/samples/{sample['id']}")
    assert (ok("GET", f"/lines/{line}/seed"), ok("GET", f"/lines/{line}/plan")) == before


def much_multiplied_line():
    # It ends with 500 lots. The first packet is scooped from 400 of them, and the rest are harvests.
    settings = {"name": "multiplied", "reserve": 0, "assumed_germination_percent": 100, "assumed_rate": 20}
    line = ok("POST", "/lines", settings)["id"]
    lots = [ok("POST", f"/lines/{line}/lots", {"grams": 1, "thousand_seed_grams": 1})["id"] for _ in range(400)]

    def sow():
        packets = ok("GET", f"/lines/{line}/plan")["multiplication"]["packets"]
        return ok("POST", f"/lines/{line}/multiplications", {"packets": packets}), packets[0]["scoops"]

    add_trial([line], 2, 20, 49_999, range(1, 9))
    first, scoops = sow()
    assert [scoop["seeds"] for scoop in scoops] == [1000] * 400

    # Each lot turns out to be heavier, and to germinate at half of what was assumed.
    for lot in lots:
        ok("PATCH", f"/lots/{lot}", {"grams": 5})
        ok("POST", f"/lots/{lot}/tests", {"tested_on": "2020-01-01", "tested": 100, "sprouted": 50})
    assert ok("GET", f"/lines/{line}/plan")["incoming"] == 400 * 500 * 20

    living = {first["id"]: 400 * 500}
    while len(living) < 100:
        recorded, _ = sow()
        living[recorded["id"]] = recorded["plants_per_packet"]
        add_trial([line], 2, 1, 1000, [9])

    *early, last = [
        {"grams": seeds * 30, "thousand_seed_grams": 1000, "multiplication_id": recorded} for recorded, seeds in living.items()
    ]
    for harvest in early:
        ok("POST", f"/lines/{line}/lots", harvest)
    assert ok("GET", f"/lines/{line}/plan")["rate"] == 20
    assert call("POST", f"/lines/{line}/lots", {**last, "multiplication_id": None})[1]["code"] == "which_seed"
    ok("POST", f"/lines/{line}/lots", last)

    started = time.time()
    plan = ok("GET", f"/lines/{line}/plan")
    print(f"the plan of 100 multiplications took {time.time() - started:.2f} s")
    assert plan["rate"] == 30 and plan["incoming"] == 30 * sum(living.values())


def many_accounts():
    names = [f"{number:🌱>100}" for number in range(1100)]
    for name in names:
        ok("POST", "/accounts", {"name": name, "role": "technician"})

    pages = [ok("GET", "/accounts?limit=500")]
    while "next" in pages[-1]:
        pages.append(ok("GET", f"/accounts?limit=500&after={pages[-1]['next']}"))
    assert [account["name"] for page in pages for account in page["items"]] == ["admin"] + names


server = subprocess.Popen([os.environ["PROGRAM"]], env={**os.environ, "ADMIN_TOKEN": TOKEN})
try:
    wait_until_up()
    largest_line()
    slowest_line()
    most_promised_line()
    racing_technicians()
    sampled_line()
    much_multiplied_line()
    many_accounts()
finally:
    server.terminate()
    server.wait()
