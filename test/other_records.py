#!/usr/bin/env python3
"""Makes the requests of largest.py with full records of other shapes."""
from largest import ABROAD, check_day_trips

check_day_trips(stops=1, countries=ABROAD[:7])  # the most dates
check_day_trips(stops=1, countries=ABROAD[:7], with_times=True)
check_day_trips(stops=49, countries=ABROAD[:7])  # the most crossings on each date
