#!/usr/bin/env python3
"""Works through a copy of the example folder in the built program."""
import pathlib
import shutil

from pty_driver import Program

shutil.copytree(pathlib.Path(__file__).parent.parent / "example", "museum")

with Program("museum") as program:
    program.press("", "Harbor at Dawn")
    program.quit()
