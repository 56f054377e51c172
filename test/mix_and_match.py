#!/usr/bin/env python3
"""Times the built program, $PROGRAM, in shops whose one offer is written as thousands of bundles."""
import itertools
import json
import os
import random
import subprocess


def write_shop(prices, bundles):
    products = [{"sku": sku, "price": price} for sku, price in prices.items()]
    with open("shop", "w") as file:
        json.dump({"products": products, "bundles": bundles}, file)


def offer(choices, price):
    return [
        {"name": "-".join(skus), "goods": {sku: skus.count(sku) for sku in skus}, "price": price}
        for skus in choices
    ]


def aisles(count, width):
    return [[f"{kind}{n}" for n in range(width)] for kind in "ABCD"[:count]]


def session(skus):
    return "session s\n" + "".join(f"add 1 {sku}\n" for sku in skus)


def summary(sessions, seconds):
    """The report's last line, which has to come within the time."""
    command = [os.environ["PROGRAM"], "shop", "-"]
    ran = subprocess.run(command, input=sessions, text=True, capture_output=True, timeout=seconds)
    assert ran.returncode in (0, 1) and not ran.stderr, ran
    return ran.stdout.splitlines()[-1]


def meal_deal():
    """Any main, snack and drink, with the owner's limits for one large basket and for a day."""
    courses = aisles(3, 15)
    skus = sum(courses, [])
    write_shop(dict.fromkeys(skus, 2), offer(itertools.product(*courses), 5))
    assert summary(session(skus), 10) == "1 session: agree 1, ordinary 0, history 0, both 0"

    rng = random.Random(1)
    meals = [2 if shopper % 20 == 0 else 1 for shopper in range(2000)]
    day = "".join(session(sum((rng.sample(each, n) for each in courses), [])) for n in meals)
    assert summary(day, 60) == "2,000 sessions: agree 2000, ordinary 0, history 0, both 0"


meal_deal()
