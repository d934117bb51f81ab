#!/usr/bin/env python3
"""Stops a build with each signal that asks it to, while it's writing the card."""
import os
import signal
import subprocess
import time

os.makedirs("guide")
os.makedirs("cards")
for path, text in [("guide/hoot.wav", "hoot"), ("cards/card", "WRENFS01, the old card")]:
    with open(path, "w") as file:
        file.write(text)

for number in [signal.SIGINT, signal.SIGTERM, signal.SIGHUP]:
    build = subprocess.Popen(
        [os.environ["PROGRAM"], "build", "guide", "cards/card", "--size", "8G"],
        preexec_fn=lambda: signal.signal(number, signal.SIG_DFL),  # Whoever runs this may ignore it.
    )
    while build.poll() is None and os.listdir("cards") == ["card"]:
        time.sleep(0.001)
    (unfinished,) = set(os.listdir("cards")) - {"card"}
    with open(f"cards/{unfinished}", "rb") as file:
        build.send_signal(number)
        assert build.wait() == -number
        assert os.fstat(file.fileno()).st_size < 4 << 30, "it went on writing"

    assert os.listdir("cards") == ["card"], os.listdir("cards")
    with open("cards/card") as file:
        assert file.read(100) == "WRENFS01, the old card"
