"""The Python side of legacy.stet. It only translates between Stet's values and the old cart's."""
from decimal import Decimal
from functools import cache

from old_shop import cart, items
from stet import Bill, Change, Discount, Kind, Line, Promotion, Reduction, Refusal, RepeatedSku

KINDS = {cart.Bundle: Kind.bundle, cart.Coupon: Kind.coupon}


def to_cents(amount):
    return int(amount.scaleb(2))


def to_money(cents):
    return Decimal(cents).scaleb(-2)


def refusing(change, *arguments):
    """Makes a change, and reports the old cart's objections as a Refusal."""
    try:
        change(*arguments)
    except items.UnknownProduct:
        raise Refusal.unknown_product() from None
    except items.NotInCart:
        raise Refusal.not_in_cart() from None
    except items.TooLarge:
        raise Refusal.too_large() from None
    except cart.UnknownCoupon:
        raise Refusal.unknown_coupon() from None
    except cart.NotEntered:
        raise Refusal.not_entered() from None


def to_product(product):
    bulk_prices = [(bulk.at_least, to_cents(bulk.price)) for bulk in product.bulk]
    return items.Product(product.sku, to_cents(product.price), bulk_prices)


def to_bundle(bundle):
    return cart.Bundle(bundle.name, bundle.priority, bundle.goods, to_cents(bundle.price))


def to_coupon(coupon):
    match coupon.off:
        case Reduction.percent(percent):
            return cart.Coupon(coupon.code, to_cents(coupon.min_spend), percent=percent)
        case Reduction.amount(amount):
            return cart.Coupon(coupon.code, to_cents(coupon.min_spend), amount=to_cents(amount))


@cache  # A basket's many refills name the same promotions.
def to_promotion(kind, name):
    return Promotion(KINDS[kind], name)


def to_lines(held):
    lines = held.lines.values()
    return [Line(line.sku, line.quantity, to_money(line.unit_price)) for line in lines]


class Store:
    def __init__(self, shop):
        self.catalog = items.Catalog(map(to_product, shop.products))
        self.promotions = cart.Promotions(
            self.catalog,
            map(to_bundle, shop.bundles),
            map(to_coupon, shop.coupons),
            [cart.Gift(gift.sku, gift.purchase) for gift in shop.gifts],
        )

    @staticmethod
    def open(shop):
        try:
            return Store(shop)
        except items.DuplicateProduct as error:
            raise RepeatedSku(*error.args) from None

    def no_items(self):
        return Items(self.catalog)

    def empty_cart(self):
        return OldCart(self.catalog, self.promotions)


class Items:
    def __init__(self, catalog):
        self.held = items.Items(catalog)

    def add(self, sku, quantity):
        refusing(self.held.add, sku, quantity)

    def remove(self, sku, quantity):
        refusing(self.held.remove, sku, quantity)

    def lines(self):
        return to_lines(self.held)


class OldCart:
    def __init__(self, catalog, promotions):
        self.cart = cart.Cart(catalog, promotions)

    def apply(self, change):
        match change:
            case Change.add(sku, quantity):
                refusing(self.cart.add, sku, quantity)
            case Change.remove(sku, quantity):
                refusing(self.cart.remove, sku, quantity)
            case Change.coupon(code):
                refusing(self.cart.enter_coupon, code)
            case Change.drop(code):
                refusing(self.cart.drop_coupon, code)

    def apply_all(self, changes):
        for change in changes:
            self.apply(change)

    def bill(self):
        total, taken = self.cart.bill()
        return Bill(
            to_money(total),
            [Discount(to_promotion(kind, name), to_money(cents)) for kind, name, cents in taken],
            sorted(gift.sku for gift in self.cart.gifts),
        )

    def held_lines(self):
        return to_lines(self.cart.items)

    def held_coupons(self):
        return [*self.cart.coupons, *self.cart.waiting_coupons]
