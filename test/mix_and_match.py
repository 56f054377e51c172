#!/usr/bin/env python3
"""Times the built program, $PROGRAM, in shops whose one offer is thousands of bundles."""
import itertools
import json
import math
import os
import random
import subprocess
import time


def write_shop(prices, bundles):
    products = [{"sku": sku, "price": price} for sku, price in prices.items()]
    with open("shop", "w") as file:
        json.dump({"products": products, "bundles": bundles}, file)


def offer(choices, price):
    return [
        {"name": "-".join(skus), "goods": {sku: skus.count(sku) for sku in skus}, "price": price}
        for skus in choices
    ]


def aisles(count, width):
    return [[f"{kind}{n}" for n in range(width)] for kind in "ABCD"[:count]]


def session(skus):
    return "session s\n" + "".join(f"add 1 {sku}\n" for sku in skus)


def summary(sessions, seconds):
    """The report's last line, which has to come within the time."""
    command = [os.environ["PROGRAM"], "shop", "-"]
    ran = subprocess.run(command, input=sessions, text=True, capture_output=True, timeout=seconds)
    assert ran.returncode in (0, 1) and not ran.stderr, ran
    return ran.stdout.splitlines()[-1]


def meal_deal():
    """Any main, snack and drink, with the owner's limits for one large basket and for a day."""
    courses = aisles(3, 15)
    skus = sum(courses, [])
    write_shop(dict.fromkeys(skus, 2), offer(itertools.product(*courses), 5))
    assert summary(session(skus), 10) == "1 session: agree 1, ordinary 0, history 0, both 0"

    rng = random.Random(1)
    meals = [2 if shopper % 20 == 0 else 1 for shopper in range(2000)]
    day = "".join(session(sum((rng.sample(each, n) for each in courses), [])) for n in meals)
    assert summary(day, 60) == "2,000 sessions: agree 2000, ordinary 0, history 0, both 0"


def seconds_without_bundles(steps):
    """How long this machine takes for that many steps of refills, in a shop with no promotions."""
    skus = [f"P{n}" for n in range(math.isqrt(steps // 2))]  # Each line adds two sampled orders.
    write_shop(dict.fromkeys(skus, 2), [])
    start = time.monotonic()
    summary(session(skus), None)
    return time.monotonic() - start


def any_offer(name, choices, rng):
    """A step of a refill costs about the same however many bundles a product is in.

    Each bundle gets a refill, with a step for each line. Those take two or three times as long as
    with no bundles, and dozens of times if each step or refill goes through all of the others.
    """
    choices = list(choices)
    skus = sorted({sku for choice in choices for sku in choice})
    limit = 10 * seconds_without_bundles(len(choices) * len(skus))

    # The first shop's bundles all save the same. In the second, about half save nothing.
    size = len(choices[0])
    for prices in [dict.fromkeys(skus, 3), {sku: rng.choice([1, 2, 3]) for sku in skus}]:
        bundles = offer(choices, 2 * size)
        for bundle in bundles:
            bundle["priority"] = rng.randrange(3)
        write_shop(prices, bundles)
        print(name, "within", round(limit), "s", flush=True)
        assert summary(session(rng.sample(skus, len(skus))), limit).startswith("1 session:")


meal_deal()
rng = random.Random(2)
any_offer("one of each of four aisles", itertools.product(*aisles(4, 7)), rng)
any_offer("any three", itertools.combinations(*aisles(1, 28), 3), rng)
any_offer("any four, even alike", itertools.combinations_with_replacement(*aisles(1, 16), 4), rng)
