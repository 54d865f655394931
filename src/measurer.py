"""Answers measurer.stet's port by calling the older measurer."""
from __future__ import annotations

import scene_measurer
from stet import PageTotal, Scene, Unmeasurable


class Script:
    def __init__(self, screenplay: scene_measurer.Screenplay):
        self._screenplay = screenplay

    @staticmethod
    def parse(text: str) -> Script:
        try:
            return Script(scene_measurer.measure(text))
        except scene_measurer.ScriptError as error:
            raise Unmeasurable(str(error)) from error

    def page_total(self) -> PageTotal:
        return PageTotal(lines=self._screenplay.lines, lines_per_page=scene_measurer.LINES_PER_PAGE)

    def scene_count(self) -> int:
        return len(self._screenplay.scenes)

    def scene(self, index: int) -> Scene:
        scene = self._screenplay.scenes[index]
        return Scene(
            index=index,
            number=scene.number,
            heading=scene.heading,
            location=scene.location,
            cast=sorted(scene.cast),
            lines=scene.lines,
            eighths=scene.eighths,
        )
