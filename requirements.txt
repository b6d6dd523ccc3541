# files: legacy/highjump.py src/old_module.py
