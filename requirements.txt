# The old cart needs only Python's standard library.
# files: legacy/old_shop
