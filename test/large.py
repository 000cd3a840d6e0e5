#!/usr/bin/env python3
"""Types an order into the built program, on far more stock than a quarry has."""
import contextlib
import fcntl
import os
import pty
import random
import select
import struct
import subprocess
import termios
import threading
import time


def band(count):
    """Flaws that are all along the top, so that every slab has room below them."""
    return [(n * 37 % 2990, 1000 + n * 53 % 790, 5, 5) for n in range(count)]


def pits(count):
    """Small flaws all over the slab."""
    below = random.Random(1).randrange
    return [(below(2990), below(1790), 2, 2) for _ in range(count)]


def listing(flaws):
    return ";".join(" ".join(map(str, flaw)) for flaw in flaws)


def write_stock(path, blocks, slabs, flaws):
    listed = listing(flaws)
    with open(path, "w") as stock:
        stock.write("block,slab,length,height,veins,trim,flaws\n")
        for block in range(blocks):
            for slab in range(1, slabs + 1):
                stock.write(f"B{block},{slab},3000,1800,horizontal,30,{listed}\n")


def wait_for(terminal, text):
    deadline = time.monotonic() + 30
    output = b""
    while text.encode() not in output:
        is_ready = select.select([terminal], [], [], max(deadline - time.monotonic(), 0))[0]
        assert is_ready, f"it didn't show {text!r}, but {output[-2000:]!r}"
        output += os.read(terminal, 1 << 16)


@contextlib.contextmanager
def running():
    terminal, side = pty.openpty()
    fcntl.ioctl(terminal, termios.TIOCSWINSZ, struct.pack("HHHH", 24, 80, 0, 0))
    program = subprocess.Popen([os.environ["PROGRAM"], "stock.csv"], stdin=side, stdout=side)
    try:
        wait_for(terminal, "In stock")
        yield terminal, program
        os.write(terminal, b"q")
        assert program.wait(30) == 0
    finally:
        program.kill()


def check(blocks, slabs, flaws, size=b"2400x900", title=None):
    write_stock("stock.csv", blocks, slabs, flaws)
    with running() as (terminal, _):
        os.write(terminal, b"m" + size)
        wait_for(terminal, f"Suitable: {blocks}")
        os.write(terminal, b"\r")
        wait_for(terminal, f"Block B0: {title or f'{slabs - 1:,} suitable pairs'}")
        os.write(terminal, b"r")
        wait_for(terminal, f"Stock read again: {blocks} block")


def seconds_used(program):
    """Processor time, which a busy machine doesn't stretch as it does the clock's."""
    with open(f"/proc/{program.pid}/stat") as stat:
        user, system = stat.read().split()[13:15]
    return (int(user) + int(system)) / os.sysconf("SC_CLK_TCK")


def check_each_key(keys):
    """No key may take a second on 200 blocks of 50 slabs, each with five flaws of its own."""
    below = random.Random(2).randrange
    with open("stock.csv", "w") as stock:
        stock.write("block,slab,length,height,veins,trim,flaws\n")
        for at in range(200 * 50):
            flaws = [(below(2700), below(1600), below(1, 250), below(1, 150)) for _ in range(5)]
            stock.write(f"B{at // 50},{at % 50},3000,1800,horizontal,30,{listing(flaws)}\n")

    with running() as (terminal, program):
        for key in keys:
            while select.select([terminal], [], [], 0.02)[0]:
                os.read(terminal, 1 << 16)
            before = seconds_used(program)
            os.write(terminal, key.encode() + b"\x0c")  # Ctrl-L sends the whole screen again.
            wait_for(terminal, "quit")
            assert seconds_used(program) - before < 1, f"{key!r} of {keys!r} was slow"


def check_pipe():
    """A pipe's writer has gone by the time of r, which mustn't wait for another."""
    os.mkfifo("stock.csv")
    threading.Thread(target=write_stock, args=("stock.csv", 1, 2, []), daemon=True).start()
    with running() as (terminal, _):
        os.write(terminal, b"r")
        wait_for(terminal, "this is the old stock")
    os.remove("stock.csv")


check_pipe()
check_each_key("\t999\t\t1200x600m\x7f\x7fvv\rmr")

check(blocks=500, slabs=200, flaws=band(5))
check(blocks=1, slabs=100_000, flaws=band(2))
check(blocks=1, slabs=10, flaws=band(5_000))

# The longest plan, from the largest block.
check(1, 100_000, band(2), size=b"2400x900\t999", title="999 pairs from 1,998 slabs")

# Typing 600x300 passes through this size, which fits between any two flaws.
check(blocks=20, slabs=50, flaws=pits(1_000), size=b"600x3")

# The time mustn't grow with the square of the flaws, however they lie and are listed.
scattered = pits(60_000)
lattice = [(x, y, 2, 2) for y in range(0, 1790, 9) for x in range(0, 2990, 10)]
for flaws in [scattered, sorted(scattered), lattice, lattice[::-1], band(60_000)]:
    for size in [b"1x1", b"60x3"]:
        check(blocks=1, slabs=3, flaws=flaws, size=size)
