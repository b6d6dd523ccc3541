# files: legacy/highjump.py
