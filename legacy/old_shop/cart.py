"""The old cart, which attaches promotions as items arrive and only partly detaches them.

Its faults are what the command looks for, so don't mend them. HISTORY marks each one that makes a
bill depend on how the cart was filled, and ORDINARY each one that's the same for every shopper.
"""
from collections import Counter, defaultdict
from dataclasses import dataclass
from functools import cached_property

from .items import Items


class UnknownCoupon(Exception):
    pass


class NotEntered(Exception):
    pass


@dataclass
class Bundle:
    name: str
    priority: int
    goods: dict  # quantities by SKU
    price: int


@dataclass
class Coupon:
    code: str
    min_spend: int
    percent: int = 0
    amount: int = 0


@dataclass(eq=False)
class Gift:
    sku: str
    purchase: dict  # quantities by SKU


class Rivals:
    """The bundles that one product is in, in the order that they're offered its units.

    A mix-and-match offer puts a product in hundreds of them, so they're ruled out many at a time.
    A set of them is an int, with a bit for each position in `bundles`.
    """

    def __init__(self):
        self.bundles = []

    @cached_property
    def _needs(self):
        """Each (SKU, quantity) that's asked for, with the set of bundles that ask for it."""
        asking = defaultdict(int)
        for at, bundle in enumerate(self.bundles):
            for need in bundle.goods.items():
                asking[need] |= 1 << at
        return [(sku, n, bundles) for (sku, n), bundles in asking.items()]

    def complete(self, lines, bundled):
        """Yields the bundles whose goods are all free at the start."""
        short = 0
        for sku, n, bundles in self._needs:
            if sku not in lines or lines[sku].quantity - bundled.get(sku, 0) < n:
                short |= bundles
        left = (1 << len(self.bundles)) - 1 - short
        while left:
            first = left & -left
            left -= first
            yield self.bundles[first.bit_length() - 1]


class Promotions:
    """A shop's promotions, by the SKU or code that sets them off."""

    def __init__(self, catalog, bundles, coupons, gifts):
        self.coupons = {coupon.code: coupon for coupon in coupons}
        self.bundles = defaultdict(Rivals)
        self.gifts = defaultdict(list)
        for bundle in sorted(bundles, key=lambda bundle: (-bundle.priority, bundle.name)):
            # Bulk prices only lower what its goods cost, so this one could never attach.
            if sum(catalog.find(sku).price * n for sku, n in bundle.goods.items()) <= bundle.price:
                continue
            for sku in bundle.goods:
                self.bundles[sku].bundles.append(bundle)
        for gift in gifts:
            for sku in gift.purchase:
                self.gifts[sku].append(gift)


class Cart:
    def __init__(self, catalog, promotions):
        self.items = Items(catalog)
        self.promotions = promotions
        self.bundles = []  # of (bundle, times, saving)
        self.bundled = Counter()  # units that are spoken for, by SKU
        self.waiting_coupons = {}  # by code
        self.coupons = {}  # by code, in the order that they attached
        self.gifts = {}  # for each gift, the SKU whose arrival earned it

    def add(self, sku, quantity):
        sku = self.items.add(sku, quantity)
        self._attach_bundles(sku)
        self._attach_coupons()
        self._attach_gifts(sku)

    def remove(self, sku, quantity):
        sku = self.items.remove(sku, quantity)
        left = self.items.quantity(sku)
        # HISTORY: nothing is detached while any of the product is left, so one unit can go on
        # counting toward several bundles. And coupons aren't looked at again at all.
        self.bundled[sku] = min(self.bundled[sku], left)
        if left == 0:
            self._detach_bundles(sku)
            # HISTORY: a gift only leaves with the product that arrived last.
            self.gifts = {gift: earner for gift, earner in self.gifts.items() if earner != sku}

    def enter_coupon(self, code):
        if code not in self.promotions.coupons:
            raise UnknownCoupon(code)
        if code not in self.coupons:
            self.waiting_coupons[code] = self.promotions.coupons[code]
            self._attach_coupons()

    def drop_coupon(self, code):
        if not (self.coupons.pop(code, None) or self.waiting_coupons.pop(code, None)):
            raise NotEntered(code)

    def bill(self):
        """Returns the total, and each discount as (Bundle or Coupon, name, amount)."""
        total = self.items.subtotal
        discounts = []

        def take_off(kind, name, amount):
            nonlocal total
            if amount := min(amount, total):
                total -= amount
                discounts.append((kind, name, amount))

        savings = Counter()
        for bundle, _, saving in self.bundles:
            savings[bundle.name] += saving
        for name, saving in savings.items():
            take_off(Bundle, name, saving)
        # HISTORY: coupons stack in the order that they attached.
        # ORDINARY: they all stack, since this cart knows nothing of groups.
        for coupon in self.coupons.values():
            # ORDINARY: a fraction of a cent is dropped, and not rounded.
            take_off(Coupon, coupon.code, coupon.amount + total * coupon.percent // 100)
        return total, discounts

    def _attach_bundles(self, sku):
        # HISTORY: the first bundle to be complete keeps its units, even if a better one could use
        # them later, and keeps its saving, even if a bulk price starts or stops.
        for bundle in self.promotions.bundles[sku].complete(self.items.lines, self.bundled):
            goods = bundle.goods.items()
            times = min((self.items.quantity(each) - self.bundled[each]) // n for each, n in goods)
            if times == 0:
                continue
            saving = sum(self.items.lines[each].unit_price * n for each, n in goods) - bundle.price
            if saving > 0:
                self.bundles.append((bundle, times, saving * times))
                for each, n in goods:
                    self.bundled[each] += n * times
                if self.bundled[sku] == self.items.quantity(sku):
                    break  # Each of the others needs a unit of it too.

    def _detach_bundles(self, sku):
        # HISTORY: the units that this frees aren't offered to other bundles.
        kept = []
        for bundle, times, saving in self.bundles:
            if sku not in bundle.goods:
                kept.append((bundle, times, saving))
                continue
            for each, n in bundle.goods.items():
                self.bundled[each] = max(self.bundled[each] - n * times, 0)
        self.bundles = kept

    def _attach_coupons(self):
        for code, coupon in list(self.waiting_coupons.items()):
            # ORDINARY: spending exactly the minimum isn't enough.
            if self.items.subtotal > coupon.min_spend:
                self.coupons[code] = self.waiting_coupons.pop(code)

    def _attach_gifts(self, sku):
        for gift in self.promotions.gifts[sku]:
            if all(self.items.quantity(each) >= n for each, n in gift.purchase.items()):
                self.gifts.setdefault(gift, sku)
