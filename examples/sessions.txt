# Ann and Bob buy the same things, but Bob starts with the mug.
session ann
add 1 POT
add 2 TEA
add 1 MUG

session bob
add 1 MUG
add 2 TEA
add 1 POT

# Cleo puts a jar back, and keeps the spoon that two jars earned.
session cleo
add 2 HONEY
remove 1 HONEY

# Dev spends exactly the coupon's minimum.
session dev
add 3 MUG
coupon FIVER

# Eve's coupon outlasts her spending, and her other one comes to a fraction of a cent.
session eve
add 2 POT
add 1 HONEY
coupon TENOFF
coupon FIVER
remove 2 POT

session fay
add 1 mug
add 1 tea
coupon TENOFF
