"""Products, prices and quantities. The new cart still uses all of this."""
from dataclasses import dataclass

# Quantities and amounts leave Python as 64-bit integers.
LARGEST = 2**63 - 1


class DuplicateProduct(Exception):
    pass


class UnknownProduct(Exception):
    pass


class NotInCart(Exception):
    pass


class TooLarge(Exception):
    pass


@dataclass
class Product:
    sku: str
    price: int
    bulk_prices: list  # of (least quantity, unit price)

    def unit_price(self, quantity):
        """The lowest price that a line of this size qualifies for."""
        return min([self.price] + [price for least, price in self.bulk_prices if quantity >= least])


class Catalog:
    def __init__(self, products):
        self.products = {}
        for product in products:
            if self.products.setdefault(product.sku.casefold(), product) is not product:
                raise DuplicateProduct(product.sku)

    def find(self, sku):
        """Finds a product, whatever case its SKU was typed in."""
        try:
            return self.products[sku.casefold()]
        except KeyError:
            raise UnknownProduct(sku) from None


@dataclass
class Line:
    sku: str
    quantity: int
    unit_price: int


class Items:
    def __init__(self, catalog):
        self.catalog = catalog
        self.lines = {}  # by SKU, in order of arrival
        self.subtotal = 0

    def quantity(self, sku):
        return self.lines[sku].quantity if sku in self.lines else 0

    def add(self, sku, quantity):
        """Returns the SKU as the catalog spells it."""
        return self._change(sku, quantity)

    def remove(self, sku, quantity):
        """Returns the SKU as the catalog spells it."""
        return self._change(sku, -quantity)

    def _change(self, sku, difference):
        product = self.catalog.find(sku)
        quantity = self.quantity(product.sku) + difference
        if quantity < 0:
            raise NotInCart(product.sku)

        unit_price = product.unit_price(quantity)
        subtotal = self.subtotal + quantity * unit_price
        if before := self.lines.get(product.sku):
            subtotal -= before.quantity * before.unit_price
        if quantity > LARGEST or subtotal > LARGEST:
            raise TooLarge(product.sku)

        self.subtotal = subtotal
        if quantity:
            self.lines[product.sku] = Line(product.sku, quantity, unit_price)
        else:
            del self.lines[product.sku]
        return product.sku
