#!/usr/bin/env python3
"""Types into the built program on the sample feed, and checks what it draws."""
import os
from terminal import Terminal

sample = os.path.join(os.path.dirname(os.path.dirname(os.path.abspath(__file__))), "sample")
screen = Terminal(sample, "--date", "2027-01-08")
screen.press("", "Keskustan rengas")
screen.press("\x1b[C", "Sat 9 Jan 2027")
screen.quit("\x11")
