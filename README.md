# forbidden

Checks rules that forbid combinations of two records, such as a larger order costing less, without
comparing every pair.
