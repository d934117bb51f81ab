#!/usr/bin/env python3
"""Changes the card on a real disk while extract is paused part of the way through it."""
import os
import shutil
import signal
import subprocess
import time

PROGRAM = os.environ["PROGRAM"]
BIRDS = {f"{i:04}.WAV": f"bird {i:04}\n" for i in range(1, 5000)}


def build(folder, card):
    subprocess.run([PROGRAM, "build", folder, card], check=True, stdout=subprocess.DEVNULL)


def extract_during(change):
    """Returns the exit code, having checked that whatever was left is from the old card."""
    shutil.rmtree("out", ignore_errors=True)
    shutil.copy("old.img", "card.img")
    extract = subprocess.Popen(
        [PROGRAM, "extract", "card.img", "out", "--as", "player"], stderr=subprocess.PIPE, text=True
    )
    while extract.poll() is None and not os.path.exists("out/0001.WAV"):
        time.sleep(0.001)
    extract.send_signal(signal.SIGSTOP)
    try:
        change()
    finally:
        extract.send_signal(signal.SIGCONT)
    _, error = extract.communicate()

    left = os.listdir("out")
    for name in left:
        with open(f"out/{name}") as file:
            assert file.read() == BIRDS[name], f"{name} has another bird"
    if extract.returncode == 0:
        assert len(left) == len(BIRDS) and error == ""
    else:
        assert extract.returncode == 1 and error.count("\n") == 1, error
    return extract.returncode


def write_over():
    with open("new.img", "rb") as new, open("card.img", "r+b") as card:
        shutil.copyfileobj(new, card)


def write_over_and_put_time_back():
    before = os.stat("card.img")
    write_over()
    os.utime("card.img", ns=(before.st_atime_ns, before.st_mtime_ns))


os.makedirs("guide")
for name, text in BIRDS.items():
    with open(f"guide/{name}", "w") as file:
        file.write(text)
build("guide", "old.img")

# Each recording moves to the next one's place.
with open("guide/0.WAV", "w") as file:
    file.write("new bird\n")
build("guide", "new.img")

extract_during(write_over)
extract_during(write_over_and_put_time_back)
extract_during(lambda: shutil.copyfile("new.img", "card.img"))
assert extract_during(lambda: build("guide", "card.img")) == 0
