// What the tests of several modules share.
import ./shop { Shop }

pub const example_shop: [u8] = embed "../examples/shop.json"

// The shop that README.md uses.
pub fn tea_shop() -> Shop { Shop.read(example_shop) }
