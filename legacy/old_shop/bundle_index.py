"""Finds complete bundles quickly. It's only here for speed, and has none of the old cart's faults.

A mix-and-match offer puts a product in hundreds of bundles, so they're looked up many at a time.
A set of them is an int, whose lowest bit stands for the first bundle. A bundle's goods are numbered
from 0, and each number is a *place*. A bundle is complete if it lacks nothing at any place.
"""
from collections import Counter, defaultdict
from functools import cached_property, reduce
from operator import and_


class BundleIndex:
    """Its tables are built at the first lookup, since most products may never be bought."""

    def __init__(self, bundles):
        self._bundles = bundles

    def complete(self, free):
        """Yields, in order, the bundles whose goods are all in `free`, as that is at the start."""
        satisfied = self._with_nothing_at.copy()  # a set of bundles for each place
        for sku in self._asking_for.keys() & free.keys():
            for (place, quantity), bundles in self._asking_for[sku].items():
                if quantity <= free[sku]:
                    satisfied[place] |= bundles
        remaining = reduce(and_, satisfied)
        while remaining:
            lowest_bit = remaining & -remaining
            remaining -= lowest_bit
            yield self._bundles[lowest_bit.bit_length() - 1]

    @cached_property
    def _asking_for(self):
        """For each SKU, the set of bundles that ask for it, by (place, quantity)."""
        asking = defaultdict(Counter)
        for at, bundle in enumerate(self._bundles):
            for place, (sku, quantity) in enumerate(bundle.goods.items()):
                asking[sku][place, quantity] |= 1 << at
        return asking

    @cached_property
    def _with_nothing_at(self):
        """For each place, the set of bundles whose goods end before it."""
        sizes = [len(bundle.goods) for bundle in self._bundles]
        return [
            sum(1 << at for at, size in enumerate(sizes) if size <= place)
            for place in range(max(sizes))
        ]
