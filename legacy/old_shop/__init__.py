"""The shop's old cart. All amounts are whole cents."""
