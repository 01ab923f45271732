# Commodity Code Family Reader

Finds the smallest groups of goods whose trade can be compared across years, though their tariff
codes split and merge.
