"""The old cart, which attaches promotions as items arrive and only partly detaches them.

Its faults are what the command looks for, so don't mend them. HISTORY marks each one that makes a
bill depend on how the cart was filled, and ORDINARY each one that's the same for every shopper.
"""
from collections import Counter, defaultdict
from dataclasses import dataclass

from .bundle_index import BundleIndex
from .items import Items


class UnknownCoupon(Exception):
    pass


class NotEntered(Exception):
    pass


@dataclass
class Bundle:
    name: str
    priority: int
    goods: dict  # quantities by SKU
    price: int


@dataclass
class Coupon:
    code: str
    min_spend: int
    percent: int = 0
    amount: int = 0


@dataclass(eq=False)
class Gift:
    sku: str
    purchase: dict  # quantities by SKU


class Promotions:
    """A shop's promotions, by the SKU or code that sets them off."""

    def __init__(self, catalog, bundles, coupons, gifts):
        self.coupons = {coupon.code: coupon for coupon in coupons}

        bundles_by_sku = defaultdict(list)
        for bundle in sorted(bundles, key=lambda bundle: (-bundle.priority, bundle.name)):
            # Bulk prices only lower what its goods cost, so this one could never attach.
            if sum(catalog.find(sku).price * n for sku, n in bundle.goods.items()) <= bundle.price:
                continue
            for sku in bundle.goods:
                bundles_by_sku[sku].append(bundle)
        self.bundle_indexes = {sku: BundleIndex(each) for sku, each in bundles_by_sku.items()}

        self.gifts = defaultdict(list)
        for gift in gifts:
            for sku in gift.purchase:
                self.gifts[sku].append(gift)


class Cart:
    def __init__(self, catalog, promotions):
        self.items = Items(catalog)
        self.promotions = promotions
        self.bundles = []  # of (bundle, times, saving)
        self.free = {}  # units that aren't spoken for, by SKU, if there are any
        self.waiting_coupons = {}  # by code
        self.coupons = {}  # by code, in the order that they attached
        self.gifts = {}  # for each gift, the SKU whose arrival earned it

    def add(self, sku, quantity):
        sku = self.items.add(sku, quantity)
        self._set_free(sku, self.free.get(sku, 0) + quantity)
        self._attach_bundles(sku)
        self._attach_coupons()
        self._attach_gifts(sku)

    def remove(self, sku, quantity):
        sku = self.items.remove(sku, quantity)
        # HISTORY: if too few units are free, the rest come out of bundles, which stay attached
        # while any of the product is left. So one unit can go on counting toward several.
        self._set_free(sku, max(self.free.get(sku, 0) - quantity, 0))
        if self.items.quantity(sku) == 0:
            self._detach_bundles(sku)
            # HISTORY: a gift only leaves with the product that arrived last.
            self.gifts = {gift: earner for gift, earner in self.gifts.items() if earner != sku}
        # HISTORY: coupons aren't looked at again, so one can stay on below its minimum.

    def enter_coupon(self, code):
        if code not in self.promotions.coupons:
            raise UnknownCoupon(code)
        if code not in self.coupons:
            self.waiting_coupons[code] = self.promotions.coupons[code]
            self._attach_coupons()

    def drop_coupon(self, code):
        if not (self.coupons.pop(code, None) or self.waiting_coupons.pop(code, None)):
            raise NotEntered(code)

    def bill(self):
        """Returns the total, and each discount as (Bundle or Coupon, name, amount)."""
        total = self.items.subtotal
        discounts = []

        def take_off(kind, name, amount):
            nonlocal total
            if amount := min(amount, total):
                total -= amount
                discounts.append((kind, name, amount))

        savings = Counter()
        for bundle, _, saving in self.bundles:
            savings[bundle.name] += saving
        for name, saving in savings.items():
            take_off(Bundle, name, saving)
        # HISTORY: coupons stack in the order that they attached.
        # ORDINARY: they all stack, since this cart knows nothing of groups.
        for coupon in self.coupons.values():
            # ORDINARY: a fraction of a cent is dropped, and not rounded.
            take_off(Coupon, coupon.code, coupon.amount + total * coupon.percent // 100)
        return total, discounts

    def _set_free(self, sku, units):
        if units:
            self.free[sku] = units
        else:
            self.free.pop(sku, None)

    def _attach_bundles(self, sku):
        # HISTORY: the first bundle to be complete keeps its units, even if a better one could use
        # them later, and keeps its saving, even if a bulk price starts or stops.
        if sku not in self.promotions.bundle_indexes:
            return
        for bundle in self.promotions.bundle_indexes[sku].complete(self.free):
            goods = bundle.goods.items()
            times = min(self.free.get(each, 0) // n for each, n in goods)
            if times == 0:
                continue  # It was complete as the loop began, but an earlier one took its units.
            saving = sum(self.items.lines[each].unit_price * n for each, n in goods) - bundle.price
            if saving > 0:
                self.bundles.append((bundle, times, saving * times))
                for each, n in goods:
                    self._set_free(each, self.free[each] - n * times)
                if sku not in self.free:
                    break  # Each of the others needs a unit of it too.

    def _detach_bundles(self, sku):
        # HISTORY: the units that this frees aren't offered to other bundles.
        kept = []
        for bundle, times, saving in self.bundles:
            if sku not in bundle.goods:
                kept.append((bundle, times, saving))
                continue
            for each, n in bundle.goods.items():
                # HISTORY: it frees all the units that it counted, up to the whole line, though
                # some may have been removed since. Those that are left may be in other bundles.
                units = self.free.get(each, 0) + n * times
                self._set_free(each, min(units, self.items.quantity(each)))
        self.bundles = kept

    def _attach_coupons(self):
        for code, coupon in list(self.waiting_coupons.items()):
            # ORDINARY: spending exactly the minimum isn't enough.
            if self.items.subtotal > coupon.min_spend:
                self.coupons[code] = self.waiting_coupons.pop(code)

    def _attach_gifts(self, sku):
        for gift in self.promotions.gifts[sku]:
            if all(self.items.quantity(each) >= n for each, n in gift.purchase.items()):
                self.gifts.setdefault(gift, sku)
