# files: legacy/formcheck.py
