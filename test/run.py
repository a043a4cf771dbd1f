#!/usr/bin/env python3
"""Types into the built program on the sample feed, and checks what it draws."""
import os
from terminal import Terminal

sample = os.path.join(os.path.dirname(os.path.dirname(os.path.abspath(__file__))), "sample")
screen = Terminal(sample, "--date", "2027-01-08")
screen.press("", "Keskustan rengas")
screen.press("\x1b[C", "Sat 9 Jan 2027")
screen.press("1\r", "Line 1 to Sairaala or Lentoasema")
screen.press("\r", "00:50–02:50 every hour")
screen.press("\r\x1b[B\r", "Runs on Fri 8 Jan 2027.")
screen.press("d27.3.2027\r", "Doesn't run on Fri 26 Mar 2027.")
screen.press("d11.1.2027\r/kirkko\rtlento\r", "Kirkko → Lentoasema")
screen.press("a16:00\r\r", "▾ 15:35–16:00")
screen.press("\x1b[B\x1b[B\r", "15:40 from Satama")
screen.quit("q")
