#!/usr/bin/env python3
"""Checks that the charms are plain to see in light and dark high-contrast themes.

A page test can't force the colors, so this plays a morning of the built site in Chromium, and
compares pictures of it with its charms and without them.
"""
from chromium import open_tab

all_charms = {"sun", "moon", "leaf", "drop", "star", "peak"}
faults = []


def open_festival(tab, theme):
    media = {"forced-colors": "active", "prefers-color-scheme": theme, "prefers-reduced-motion": "reduce"}
    tab.send("Emulation.setEmulatedMedia", features=[{"name": k, "value": v} for k, v in media.items()])
    tab.send("Emulation.setDeviceMetricsOverride", width=1280, height=1200, deviceScaleFactor=2, mobile=False)
    tab.visit("/?lesson=festival&morning=1")


def look(tab, when, place):
    pictures = []
    for is_shown in [False, True]:
        tab.call("showCharms", place, is_shown)
        pictures.append(tab.send("Page.captureScreenshot")["data"])
    measured = tab.call("measureCharms", place, pictures[1], pictures[0])
    assert {charm for charm, _ in measured} == all_charms, (when, measured)
    faint = {charm: round(contrast, 1) for charm, contrast in measured if contrast < 3}
    print(f"{when}: {len(measured)} charms, and the least contrast is {min(c for _, c in measured):.1f}")
    if faint:
        faults.append(f"{when}: {faint}")


def play(tab, theme):
    for pair in [1, 2, 3]:
        tab.call("press", f".mat:nth-child({pair}) .primary")
        tab.call("find", f".cloth > :nth-child({pair}) .panel")
    tab.call("press", ".mark")
    tab.call("press", "[aria-label='moon bell']")
    tab.call("press", "#ask-pair-0")
    tab.call("find", ".reply .charm")
    look(tab, f"{theme}, with chalk, a section in hand and his reason", "main")

    tab.call("press", "#ask-sections")
    tab.call("press", "[aria-label='The moon mouth']")
    tab.call("find", "dialog [aria-pressed=true]")
    look(tab, f"{theme}, asking about sections", "dialog")
    tab.call("press", "dialog .ghost")

    tab.call("press", ".answers > :last-child:is(button)")
    tab.call("press", "dialog .primary")
    tab.call("find", ".look-back .winner")
    look(tab, f"{theme}, looking back", "main")


for theme in ["light", "dark"]:
    with open_tab("eye.js") as tab:
        open_festival(tab, theme)
        play(tab, theme)
assert not faults, "These charms are too faint:\n" + "\n".join(faults)
