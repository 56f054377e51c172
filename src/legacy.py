"""The Python side of legacy.stet. It only translates between Stet's values and the old cart's."""
from decimal import Decimal

from old_shop import items
from stet import Line, Refusal, RepeatedSku


def to_cents(amount):
    return int(amount.scaleb(2))


def to_money(cents):
    return Decimal(cents).scaleb(-2)


def refusing(change, *arguments):
    """Makes a change, and reports the old cart's objections as a Refusal."""
    try:
        change(*arguments)
    except items.UnknownProduct:
        raise Refusal.unknown_product() from None
    except items.NotInCart:
        raise Refusal.not_in_cart() from None
    except items.TooLarge:
        raise Refusal.too_large() from None


def to_product(product):
    bulk_prices = [(bulk.at_least, to_cents(bulk.price)) for bulk in product.bulk]
    return items.Product(product.sku, to_cents(product.price), bulk_prices)


def to_lines(held):
    return [Line(line.sku, line.quantity, to_money(line.unit_price)) for line in held.lines.values()]


class Store:
    def __init__(self, shop):
        self.catalog = items.Catalog(map(to_product, shop.products))

    @staticmethod
    def open(shop):
        try:
            return Store(shop)
        except items.DuplicateProduct as error:
            raise RepeatedSku(*error.args) from None

    def no_items(self):
        return Items(self.catalog)


class Items:
    def __init__(self, catalog):
        self.held = items.Items(catalog)

    def add(self, sku, quantity):
        refusing(self.held.add, sku, quantity)

    def remove(self, sku, quantity):
        refusing(self.held.remove, sku, quantity)

    def lines(self):
        return to_lines(self.held)
