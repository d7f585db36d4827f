#!/usr/bin/env python3
"""Runs two copies of the built server on one database: rushes on one jar, and then large inputs."""
import datetime
import json
import os
import random
import subprocess
import time
import urllib.error
import urllib.request
from concurrent.futures import ThreadPoolExecutor
from decimal import Decimal

TOKEN = "a token for the busy center"
PORTS = [int(os.environ["PORT"]), int(os.environ["PORT"]) + 1]
THAILAND = datetime.timezone(datetime.timedelta(hours=7))
TODAY = datetime.datetime.now(THAILAND).date()
direct = urllib.request.build_opener(urllib.request.ProxyHandler({}))


def day(offset):
    return str(TODAY + datetime.timedelta(days=offset))


def call(path, body=None, copy=0, token=TOKEN, method=None):
    request = urllib.request.Request(
        f"http://127.0.0.1:{PORTS[copy]}{path}",
        data=None if body is None else json.dumps(body).encode(),
        headers={"authorization": f"Bearer {token}", "content-type": "application/json"},
        method=method,
    )
    try:
        with direct.open(request, timeout=60) as reply:
            return reply.status, json.load(reply, parse_float=Decimal)
    except urllib.error.HTTPError as reply:
        return reply.code, json.load(reply)


def ok(path, body=None):
    status, reply = call(path, body)
    assert status in (200, 201), (path, status, reply)
    return reply


def timed(path):
    started = time.monotonic()
    reply = ok(path)
    print(f"{time.monotonic() - started:.2f} s for {path}")
    return reply


def at_once(title, people, act):
    """Calls `act` with each person's number, all at the same time, and returns what they got."""
    started = time.monotonic()
    with ThreadPoolExecutor(people) as pool:
        results = list(pool.map(act, range(people)))
    print(f"{time.monotonic() - started:.2f} s for {title}")
    return results


def wait_until_up(copy):
    for _ in range(300):
        try:
            return call("/stations", copy=copy)
        except OSError:
            time.sleep(0.1)
    raise SystemExit("the server didn't start")


def add_product(name):
    product = ok("/products", {"name": name, "keeps_days": 30})["id"]
    package = ok(f"/products/{product}/packages", {"size_g": 100, "price_baht": 200})["id"]
    return product, package


def add_jar(package):
    return ok("/containers", {"package_id": package, "station_id": 1, "printed_expiry": day(900)})["id"]


def add_class(offset, products, grams=lambda: 3):
    needs = [{"product_id": product, "grams": grams()} for product in products]
    body = {"title": "Facials", "station_id": 1, "day": day(offset), "starts_at": "09:00", "needs": needs}
    return ok("/classes", body)["id"]


def rush(trainees):
    """Everyone takes 2.5 g at once, so exactly 40 of them get some."""
    product, package = add_product("Cream")
    jar, lesson = add_jar(package), add_class(0, [product])
    ok(f"/containers/{jar}/open?on={day(0)}", {})
    accounts = [ok("/accounts", {"name": f"Trainee {n}", "role": "trainee"}) for n in range(trainees)]
    tokens = [ok(f"/accounts/{account['id']}/token", {})["token"] for account in accounts]

    def log_use(n):
        return call(f"/containers/{jar}/uses", {"class_id": lesson, "grams": 2.5}, n % 2, tokens[n])

    replies = at_once("the rush", trainees, log_use)
    outcomes = sorted(reply.get("code", str(status)) for status, reply in replies)
    assert outcomes == ["201"] * 40 + ["not_enough"] * (trainees - 40), outcomes
    shown = ok(f"/containers/{jar}")
    assert (shown["used_g"], shown["remaining_g"]) == (100, 0), shown


def pour(source, grams, copy=0):
    status, pot = call(f"/containers/{source}/decant", {"grams": grams}, copy)
    assert status == 201, (status, pot)
    return pot["id"]


def redate(jar, offset, copy=0):
    return call(f"/containers/{jar}/opening", {"on": day(offset)}, copy, method="PUT")


def opening_days(product):
    page = ok(f"/containers?product_id={product}")
    items = page["items"]
    while page.get("next"):
        page = ok(f"/containers?product_id={product}&after={page['next']}")
        items += page["items"]
    return [item["opened_on"] for item in items]


def rush_on_an_opening(trainees):
    """Everyone pours pot from pot, while an instructor corrects the jar's day."""
    product, package = add_product("Gel")
    jar = add_jar(package)
    pots = [pour(jar, 1) for _ in range(trainees)]

    def act(n):
        if n == trainees:
            for offset in range(-1, -6, -1):
                status, reply = redate(jar, offset, offset % 2)
                assert status == 200, (status, reply)
        else:
            for _ in range(10):
                pots[n] = pour(pots[n], 1, n % 2)

    at_once("the rush on an opening", trainees + 1, act)
    assert opening_days(product) == [day(-5)] * (1 + 11 * trainees)


def top_up(source, pot, grams, copy=0):
    status, reply = call(f"/containers/{source}/decant", {"grams": grams, "into": pot}, copy)
    assert status == 201 and reply["id"] == pot, (status, reply)


def last_entry(container):
    return ok(f"/containers/{container}/entries")["items"][-1]["id"]


class TwoPots:
    """Two pots that each hold 50 g of one jar of a new product, and today's class."""

    def __init__(self, name):
        self.product, package = add_product(name)
        self.jar, self.lesson = add_jar(package), add_class(0, [self.product])
        self.first, self.second = pour(self.jar, 50), pour(self.jar, 50)

    def use_a_gram(self, pot):
        ok(f"/containers/{pot}/uses", {"class_id": self.lesson, "grams": 1})

    def totals(self):
        shown = [ok(f"/containers/{pot}") for pot in (self.first, self.second)]
        return [(pot["contents_g"], pot["used_g"], pot["remaining_g"]) for pot in shown]


def rush_of_top_ups():
    """Forty pour between two pots and ten log, while an instructor corrects the jar's day."""
    pots = TwoPots("Balm")

    def act(n):
        if n == 25:
            status, reply = redate(pots.jar, -5)
            assert status == 200, (status, reply)
        if n % 5 == 0:
            pots.use_a_gram(pots.first)
        elif n % 5 < 3:
            top_up(pots.first, pots.second, 1, n % 2)
        else:
            top_up(pots.second, pots.first, 1, n % 2)

    at_once("the rush of top-ups", 50, act)
    assert pots.totals() == [(50, 10, 40), (50, 0, 50)], pots.totals()
    assert opening_days(pots.product) == [day(-5)] * 3


def rush_of_corrections():
    """Each of fifteen top-ups is corrected by both of its entries, while others pour and log."""
    pots = TwoPots("Scrub")
    entries = []
    for _ in range(15):
        top_up(pots.first, pots.second, 2)
        entries += [last_entry(pots.first), last_entry(pots.second)]

    def act(n):
        if n % 2 == 0:
            status, reply = call(f"/entries/{entries[n // 2]}/corrections", {"grams": 1}, n // 2 % 2)
            assert status == 201, (status, reply)
        elif n % 6 == 1:
            pots.use_a_gram(pots.second)
        elif n % 6 == 3:
            top_up(pots.first, pots.second, 1)
        else:
            top_up(pots.second, pots.first, 1, 1)

    at_once("the rush of corrections", 60, act)
    assert pots.totals() == [(35, 0, 35), (65, 10, 55)], pots.totals()


def long_line_of_pots(pots):
    """Each pot is poured from the one before, and only the last has anything from before today."""
    product, package = add_product("Mask")
    jar = last = add_jar(package)
    for _ in range(pots):
        last = pour(last, 100)
    started = time.monotonic()
    assert redate(jar, -9)[0] == 200
    print(f"{time.monotonic() - started:.2f} s to correct {pots} pots")
    ok(f"/containers/{last}/spills", {"grams": 1, "on": day(-4)})
    assert redate(jar, -3)[1]["code"] == "not_yet_open"
    assert redate(jar, -4)[0] == 200
    assert opening_days(product) == [day(-4)] * (1 + pots)
    end = pour(last, 99)
    started = time.monotonic()
    top_up(end, last, 99)
    print(f"{time.monotonic() - started:.2f} s to top up the last of {pots} pots")


def long_history(entries):
    """The largest jar is poured out whole, and its pot is used many times and thrown away."""
    product = add_sizes("Paraffin", 30, [])
    package = ok(f"/products/{product}/packages", {"size_g": 100000, "price_baht": 9000})["id"]
    jar, lesson = add_jar(package), add_class(0, [product])
    pot = pour(jar, 100000)
    filling = last_entry(pot)
    for _ in range(entries):
        ok(f"/containers/{pot}/uses", {"class_id": lesson, "grams": 1})
    ok(f"/containers/{pot}/discard", {})
    started = time.monotonic()
    ok(f"/containers/{pot}/uses", {"class_id": lesson, "grams": 50000 - entries})
    shown = ok(f"/entries/{filling}/corrections", {"grams": 50000})["container"]
    print(f"{time.monotonic() - started:.2f} s for a use and a correction after {entries} entries")
    assert (shown["contents_g"], shown["used_g"], shown["wasted_g"]) == (50000, 50000, 0), shown
    assert ok(f"/containers/{jar}")["remaining_g"] == 50000


def large_year(classes, jars_each):
    """Every class needs the most products that one may."""
    catalog = [add_product(f"Tint {n}") for n in range(100)]
    products = [product for product, _ in catalog]
    for _, package in catalog * jars_each:
        add_jar(package)
    lessons = [add_class(1 + n * 360 // classes, products) for n in range(classes)]
    for size in range(1, 200):
        ok(f"/products/{products[0]}/packages", {"size_g": size * 500, "price_baht": size * 900})

    assert len(timed(f"/classes/{lessons[0]}/plan")["products"]) == 100
    assert len(timed("/classes")["items"]) == 200
    advice = timed(f"/products/{products[0]}/sizes?from=2000-01-01&to=2199-12-31&basis=planned")
    assert advice["used_g"] == 3 * classes and advice["cheapest_package_id"] == catalog[0][1]

    term_break = ok("/breaks", {"first_day": day(361), "last_day": day(1000)})["id"]
    forecast = timed(f"/breaks/{term_break}/forecast")
    losses = forecast["spoils_before_break"]["containers"] + forecast["spoils_over_break"]["containers"]
    spoiled = sum(loss["grams"] for loss in losses)
    short = sum(each["grams"] for each in forecast["shortages"] if each["product_id"] in products)
    assert 100 * 100 * jars_each - spoiled == 100 * 3 * classes - short, (spoiled, short)
    ordered = timed(f"/order?to={day(360)}")["products"]
    assert sum(each["short_g"] for each in ordered if each["product_id"] in products) == short


def add_sizes(name, keeps_days, packages):
    product = ok("/products", {"name": name, "keeps_days": keeps_days})["id"]
    for size, price in packages:
        ok(f"/products/{product}/packages", {"size_g": size, "price_baht": price})
    return product


def busy_term():
    """Orders for 300 classes over 120 days, each of which needs five of forty products.

    Odd sizes at a baht a gram leave the search the most mixes to try.
    """
    rng = random.Random(17)
    packages = [(size, size) for size in (7.39, 29.57, 118.29, 473.18)]
    products = [add_sizes(f"Toner {n}", rng.choice([7, 30, 365]), packages) for n in range(40)]
    for n in range(300):
        add_class(1 + n * 120 // 300, rng.sample(products, 5), lambda: rng.randint(9000, 11000) / 100)
    started = time.monotonic()
    order = timed(f"/order?to={day(120)}")
    assert time.monotonic() - started < 5
    assert [each["product_id"] for each in order["products"]] == products
    return [line for each in order["products"] for line in each["lines"]]


def deliver(lines, copy=0):
    started = time.monotonic()
    lines = [{"package_id": package, "jars": jars, "printed_expiry": day(900)} for package, jars in lines]
    status, reply = call("/deliveries", {"station_id": 1, "lines": lines}, copy)
    assert status == 201, (status, reply)
    print(f"{time.monotonic() - started:.2f} s to deliver {len(reply['containers'])} jars")
    return reply["containers"]


def deliver_in_parts(lines):
    """A line for each jar makes the largest body."""
    jars = [(line["package_id"], 1) for line in lines for _ in range(line["jars"])]
    for start in range(0, len(jars), 1000):
        deliver(jars[start : start + 1000])
    assert timed(f"/order?to={day(120)}")["products"] == []


def rush_of_deliveries():
    """Both copies take the largest delivery at once."""
    packages = [add_product(f"Wax {n}")[1] for n in range(2)]
    lines = [(packages[n % 2], 1) for n in range(1000)]
    for jars in at_once("the rush of deliveries", 2, lambda copy: deliver(lines, copy)):
        assert [(jar["package_id"], 1) for jar in sorted(jars, key=lambda jar: jar["id"])] == lines


def largest_search():
    """100 kg, where a mix can end on every hundredth of a gram, and has ten million jars."""
    product = add_sizes("Glitter", 3650, [(0.01, 1), (0.02, 3), (500, 60000), (100.03, 10004)])
    add_class(2000, [product], lambda: 100000)
    order = timed(f"/order?to={day(2000)}&product_id={product}")
    assert [line["jars"] for line in order["products"][0]["lines"]] == [10_000_000], order


servers = []
try:
    for copy, port in enumerate(PORTS):
        settings = dict(os.environ, PORT=str(port), ADMIN_TOKEN=TOKEN)
        with open(f"server{copy}.log", "w") as log:
            servers.append(subprocess.Popen([os.environ["PROGRAM"]], env=settings, stderr=log))
        wait_until_up(copy)
    ok("/stations", {"name": "Facials"})
    rush(trainees=60)
    term_order = busy_term()
    large_year(classes=1000, jars_each=20)
    rush_on_an_opening(trainees=30)
    rush_of_top_ups()
    rush_of_corrections()
    long_line_of_pots(pots=2000)
    long_history(entries=500)
    deliver_in_parts(term_order)
    rush_of_deliveries()
    largest_search()
finally:
    for server in servers:
        server.terminate()
        server.wait()
