expect radii_between(100.0, 110.0) == [100.0, 105.0, 110.0]
expect radii_between(100.0, 100.0) == [100.0]
