"""The Python side of real_calendar.stet."""
import calendar
import functools


@functools.cache  # The program asks once, but its tests ask many times.
def month_lengths(last_year: int) -> list[int]:
    return [calendar.monthrange(year, month)[1] for year in range(last_year + 1) for month in range(1, 13)]
