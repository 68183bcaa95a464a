# Her module needs no packages.
# files: legacy/carillon.py
