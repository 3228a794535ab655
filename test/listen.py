#!/usr/bin/env python3
"""Checks that the ear hears what the tea shows.

A page test can't hear, so this plays a morning of the built site in Chromium, and measures the
pitches in each note.
"""
from chromium import open_tab

# The sections to swap first, what the tea then shows, how many pitches sound, and how far apart.
trials = [
    ([], "2 rings", 2, 1.8),
    (["sun mouth", "moon mouth"], "still", 1, 0.0),
    (["sun bell", "moon bell"], "6 rings", 2, 5.4),
]

with open_tab("ear.js") as tab:
    for number, (sections, tea, count, hertz_apart) in enumerate(trials, 1):
        tab.visit("/?lesson=first&morning=1")
        for section in sections:
            tab.call("press", f"[aria-label='{section}']")
        tab.call("press", ".mat footer button.primary")
        shown = tab.call("textOf", f".cloth > :nth-child({number}) .count")
        pitches = tab.call("pitchesHeard")
        print(f"{shown}: {pitches}")
        assert shown == tea
        assert len(pitches) == count and abs(pitches[-1] - pitches[0] - hertz_apart) < 0.03
