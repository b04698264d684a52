#!/usr/bin/env python3
# Closes a real terminal under a hunt, which then has nowhere to print.
import os
import pty
import select
import signal
import subprocess
import tempfile
import time

HUNT = '"$PROGRAM" hunt --time 2m --seed 1 --searches 1 --record best.json --found try.txt'

# These tests may be running under nohup themselves.
signal.signal(signal.SIGHUP, signal.SIG_DFL)


def wait_until(is_done, what):
    deadline = time.monotonic() + 30
    while not is_done():
        assert time.monotonic() < deadline, f"gave up waiting for {what}"
        time.sleep(0.05)


def has_saved_moves():
    return os.path.exists("best.json") and saved_list() != b""


def saved_list():
    return subprocess.check_output([os.environ["PROGRAM"], "moves", "best.json"])


# Types the command into a new terminal, and closes that once the hunt has saved a game.
def close_terminal_under(command):
    os.chdir(tempfile.mkdtemp(dir="."))
    shell, terminal = pty.fork()
    if shell == 0:
        os.execvp("env", ["env", "HISTFILE=", "bash", "--norc", "-i"])

    os.write(terminal, f"{command}\n".encode())

    def has_found_game():
        while select.select([terminal], [], [], 0)[0]:
            os.read(terminal, 4096)
        return has_saved_moves()

    wait_until(has_found_game, f"a game from {command}")
    os.close(terminal)
    os.waitpid(shell, 0)


def expect_try(command):
    wait_until(lambda: os.path.exists("try.txt"), f"the try of {command}")
    with open("try.txt", "rb") as file:
        assert file.read() == saved_list(), f"the try of {command} isn't its record"


# The terminal takes with it the shell, and any program that the hunt prints to.
for ending in ["", "&", "> drawn", "2> log", "| tee drawn", "2>&1 | tee log"]:
    close_terminal_under(f"{HUNT} {ending}")
    expect_try(f"{HUNT} {ending}")

# Under nohup, a hunt goes on until something else ends it.
os.chdir(tempfile.mkdtemp(dir="."))
hunt = subprocess.Popen(f"exec nohup {HUNT} > drawn 2> log", shell=True)
wait_until(has_saved_moves, "a game under nohup")
hunt.send_signal(signal.SIGHUP)
time.sleep(2)
assert hunt.poll() is None and not os.path.exists("try.txt"), "SIGHUP ended a hunt under nohup"
hunt.terminate()
assert hunt.wait(30) == 0
expect_try("nohup")
