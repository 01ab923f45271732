# files: legacy/change_tables.py
