# The module uses only Python's standard library.
# files: python/declass_dates.py
