#!/usr/bin/env python3
"""Types into the built program, and checks what it draws."""
from terminal import Terminal

screen = Terminal("--date", "2027-01-08")
screen.press("", "Fri 8 Jan 2027")
screen.press("\x1b[C", "Sat 9 Jan 2027")
screen.quit("q")
