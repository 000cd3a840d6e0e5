#!/usr/bin/env python3
"""Types an order into the built program, on far more stock than a quarry has."""
import fcntl
import os
import pty
import random
import select
import struct
import subprocess
import termios
import time


def band(count):
    """Flaws that are all along the top, so that every slab has room below them."""
    return [(n * 37 % 2990, 1000 + n * 53 % 790, 5, 5) for n in range(count)]


def pits(count):
    """Small flaws all over the slab."""
    below = random.Random(1).randrange
    return [(below(2990), below(1790), 2, 2) for _ in range(count)]


def write_stock(path, blocks, slabs, flaws):
    listed = ";".join(" ".join(map(str, flaw)) for flaw in flaws)
    with open(path, "w") as stock:
        stock.write("block,slab,length,height,veins,trim,flaws\n")
        for block in range(blocks):
            for slab in range(1, slabs + 1):
                stock.write(f"B{block},{slab},3000,1800,horizontal,30,{listed}\n")


def wait_for(terminal, text):
    deadline = time.monotonic() + 30
    output = b""
    while text.encode() not in output:
        is_ready = select.select([terminal], [], [], max(deadline - time.monotonic(), 0))[0]
        assert is_ready, f"it didn't show {text!r}, but {output[-2000:]!r}"
        output += os.read(terminal, 1 << 16)


def check(blocks, slabs, flaws, size=b"2400x900"):
    write_stock("stock.csv", blocks, slabs, flaws)
    terminal, side = pty.openpty()
    fcntl.ioctl(terminal, termios.TIOCSWINSZ, struct.pack("HHHH", 24, 80, 0, 0))
    program = subprocess.Popen([os.environ["PROGRAM"], "stock.csv"], stdin=side, stdout=side)
    try:
        wait_for(terminal, "In stock")
        os.write(terminal, b"m" + size)
        wait_for(terminal, f"Suitable: {blocks}")
        os.write(terminal, b"\r")
        wait_for(terminal, f"Block B0: {slabs - 1:,} suitable pairs")
        os.write(terminal, b"q")
        assert program.wait(30) == 0
    finally:
        program.kill()


check(blocks=500, slabs=200, flaws=band(5))
check(blocks=1, slabs=100_000, flaws=band(2))
check(blocks=1, slabs=10, flaws=band(5_000))

# Typing 600x300 passes through this size, which fits between any two flaws.
check(blocks=20, slabs=50, flaws=pits(1_000), size=b"600x3")

# The time mustn't grow with the square of the flaws, however they lie and are listed.
scattered = pits(60_000)
lattice = [(x, y, 2, 2) for y in range(0, 1790, 9) for x in range(0, 2990, 10)]
for flaws in [scattered, sorted(scattered), lattice, lattice[::-1], band(60_000)]:
    for size in [b"1x1", b"60x3"]:
        check(blocks=1, slabs=3, flaws=flaws, size=size)
