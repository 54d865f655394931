# files: legacy/scene_measurer.py
