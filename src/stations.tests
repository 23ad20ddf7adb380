expect nearest_station(12.34567) == 12.3457
expect nearest_station(-0.00004) == 0
expect nearest_station(-1e9) == -1_000_000_000
