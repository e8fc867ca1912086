# The older register needs only Python's standard library.
# files: legacy/wolf_register.py
