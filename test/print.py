#!/usr/bin/env python3
"""Prints from the built program, PROGRAM, on a terminal of its own and by --print.

It reads the prints with zlib, and times what only a real clock can show.
"""
import ctypes
import fcntl
import json
import os
import pty
import re
import resource
import select
import signal
import struct
import subprocess
import tempfile
import termios
import time
import zlib

PROGRAM = os.path.abspath(os.environ["PROGRAM"])
STYLE = re.compile(rb"\x1b\[[0-9;:]*m")

# README.md says "about a second". This leaves room for a busy machine.
PROMPTLY = 2

# These keys make a sheet of 2,000 needle steps, whose print takes most of a minute.
SLOW = "bbbn" + "HKLJ" * 100


class Tray:
    def __init__(self, *arguments, size=(80, 24), **settings):
        self.pid, self.terminal = pty.fork()
        if self.pid == 0:
            fcntl.ioctl(0, termios.TIOCSWINSZ, struct.pack("4H", size[1], size[0], 0, 0))
            os.execve(PROGRAM, [PROGRAM, *arguments], {"TERM": "xterm-256color", **settings})
        self.output = b""
        self.press("", "q quit")

    def read(self):
        if not select.select([self.terminal], [], [], 0.02)[0]:
            return b""
        try:
            piece = os.read(self.terminal, 1 << 16)
        except OSError:  # The program has ended.
            return b""
        self.output += piece
        return piece

    def press(self, keys, text):
        """Types the keys, and returns how many seconds it took for the text to be drawn."""
        start, output = time.monotonic(), b""
        os.write(self.terminal, keys.encode())
        while text.encode() not in STYLE.sub(b"", output):
            assert time.monotonic() - start < 120, f"{text!r} didn't show after {keys[-20:]!r}"
            output = output[-4096:] + self.read()
        return time.monotonic() - start

    def wait(self, seconds):
        """Returns the exit code, or minus the signal that ended it."""
        deadline = time.monotonic() + seconds
        while time.monotonic() < deadline:
            pid, status = os.waitpid(self.pid, os.WNOHANG)
            if pid:
                return os.waitstatus_to_exitcode(status)
            self.read() if self.terminal else time.sleep(0.02)
        os.kill(self.pid, signal.SIGKILL)
        raise AssertionError("it didn't end")

    def quit(self):
        os.write(self.terminal, b"q")
        assert self.wait(120) == 0

    def close_terminal(self):
        os.close(self.terminal)
        self.terminal = None


def start_command(*arguments, **settings):
    """Starts the program with no terminal, and nothing on standard input."""
    return subprocess.Popen(
        [PROGRAM, *arguments], env=settings, text=True, start_new_session=True,
        stdin=subprocess.DEVNULL, stdout=subprocess.PIPE, stderr=subprocess.PIPE)


def run_command(*arguments, timeout=120):
    """Returns the exit code, standard output and standard error."""
    command = start_command(*arguments)
    try:
        output = command.communicate(timeout=timeout)
    finally:
        command.kill()
    return command.returncode, *output


def make_sheet(name, keys):
    tray = Tray()
    tray.press(f"{keys}s{name}\r", f"Saved ./{name}.marble")
    tray.quit()


def contents(name):
    with open(name, "rb") as file:
        return file.read()


def read_print(name):
    """Returns a print's size, its palette and its pixels."""
    data, at, chunks = contents(name), 8, {}
    assert data[:8] == b"\x89PNG\r\n\x1a\n"
    while at < len(data):
        end = at + 8 + int.from_bytes(data[at:at + 4], "big")
        assert zlib.crc32(data[at + 4:end]) == int.from_bytes(data[end:end + 4], "big")
        chunks[data[at + 4:at + 8]] = data[at + 8:end]
        at = end + 4

    columns, lines = struct.unpack(">II", chunks[b"IHDR"][:8])
    assert chunks[b"pHYs"] == struct.pack(">IIB", 11811, 11811, 1)
    pixels = zlib.decompress(chunks[b"IDAT"])
    assert len(pixels) == lines * (columns + 1)
    return (columns, lines), chunks[b"PLTE"], pixels


def a_print_is_the_same_on_any_terminal():
    tray = Tray(COLORTERM="truecolor")
    tray.press("bbbcjkPl\rf\r", "Printed ./f.png")
    tray.press("sf\r", "Saved ./f.marble")
    tray.quit()
    size, palette, pixels = read_print("f.png")
    assert size == (3508, 2480) and palette.startswith(bytes.fromhex("dccba4 1e3a6e"))
    assert 3 <= len(set(pixels)) and max(pixels) <= 6 and len(contents("f.png")) < 2_000_000

    tray = Tray("f", size=(160, 48), NO_COLOR="1")
    tray.press("P\r\r", "Replace the file?")
    tray.press("ng\r", "Printed ./g.png")
    tray.quit()
    assert read_print("g.png") == (size, palette, pixels)

    os.remove("f.png")
    command = start_command("--print", "f", NO_COLOR="1")
    assert command.communicate(timeout=120) == ("Printed ./f.png\n", "") and command.returncode == 0
    assert read_print("f.png") == (size, palette, pixels)


def a_slow_print_is_called_off():
    with open("slow.png", "wb") as file:
        file.write(b"old")

    endings = [
        (lambda tray: os.kill(tray.pid, signal.SIGTERM), -signal.SIGTERM),
        (lambda tray: os.write(tray.terminal, b"\x03"), 130),
        (Tray.close_terminal, -signal.SIGHUP),
    ]

    kept = []
    for end, code in endings:
        tray = Tray()
        tray.press(SLOW + "P\rslow\r", "Replace the file?")
        tray.press("y", " 1%")

        # Esc doesn't have to wait for a strip for each key that's ahead of it.
        assert tray.press(" " * 200 + "\x1b", "Not printed") < PROMPTLY
        assert sorted(os.listdir()) == kept + ["slow.png"] and contents("slow.png") == b"old"

        tray.press("P\rslow\ry", " 1%")
        end(tray)
        assert tray.wait(PROMPTLY) == code
        kept.append(f"rescued-{len(kept) + 1}.marble")
        assert sorted(os.listdir()) == kept + ["slow.png"] and contents("slow.png") == b"old"
        moves = json.loads(contents(kept[-1]))["moves"]
        assert len(moves) == 4 and len(moves[3]["pull"]) == 2001


def a_signal_stops_the_command_and_finished_prints_stay():
    make_sheet("one", " ")
    make_sheet("slow", SLOW)
    sheets = {name: contents(name) for name in os.listdir()}

    resource.setrlimit(resource.RLIMIT_CORE, (0, 0))  # SIGQUIT would leave a core file.
    for stop in [signal.SIGTERM, signal.SIGINT, signal.SIGHUP, signal.SIGQUIT]:
        signal.signal(stop, signal.SIG_DFL)  # If this script ignored it, so would the command.
        command = start_command("--print", "one", "slow")
        try:
            assert command.stdout.readline() == "Printed ./one.png\n"
            time.sleep(0.3)
            command.send_signal(stop)
            output = command.communicate(timeout=PROMPTLY)
        finally:
            command.kill()

        assert output == ("", "marble: can't print slow: it was called off\n")
        assert command.returncode == -stop and read_print("one.png")[0] == (3508, 2480)
        os.remove("one.png")
        assert {name: contents(name) for name in os.listdir()} == sheets


def a_link_out_of_the_working_folder_gets_one_plain_line():
    make_sheet("one", " ")
    saved = contents("one.marble")
    os.mkdir("work")
    os.chdir("work")
    os.symlink("../one.marble", "out.marble")
    os.symlink("..", "ext")

    reason = "a link leads out of the working folder"
    for name in ["out", "out.marble", "ext/one.marble", "../work/out.marble"]:
        code, output, errors = run_command("--print", name)
        assert (code, output) == (1, "")
        assert errors.replace('"', "") == f"marble: can't print {name}: {reason}\n", errors
    assert run_command("out") == (1, "", f"marble: can't open ./out.marble: {reason}\n")

    tray = Tray()
    tray.press("o\r", f"Can't open ./out.marble: {reason}")
    tray.press(" ", "q quit")
    tray.press("sout\r", f"Not saved: ./out.marble: {reason}")
    tray.press("u", "q quit")
    tray.quit()
    # The screen is drawn by moving the cursor, so a line break would be from standard error.
    assert b"\n" not in tray.output and contents("../one.marble") == saved

    assert run_command("--print", "../one.marble") == (0, "Printed ./one.png\n", "")
    os.chdir("..")


def heed_permissions():
    """Root may write anywhere, so the programs that it starts from now on go without that power."""
    if os.geteuid() == 0:
        PR_CAPBSET_DROP, CAP_DAC_OVERRIDE = 24, 1
        assert ctypes.CDLL(None).prctl(PR_CAPBSET_DROP, CAP_DAC_OVERRIDE, 0, 0, 0) == 0


def a_print_that_permissions_forbid_is_refused_at_once():
    heed_permissions()
    make_sheet("slow", SLOW)
    os.chmod(".", 0o555)
    outcome = run_command("--print", "slow", timeout=PROMPTLY)
    os.chmod(".", 0o755)
    assert outcome == (1, "", 'marble: can\'t print slow: "./slow.png": access is denied\n')
    assert os.listdir() == ["slow.marble"]

    with open("slow.png", "wb") as file:
        file.write(b"old")
    os.chmod("slow.png", 0o444)
    tray = Tray("slow")
    tray.press("P\r\r", "Replace the file?")
    assert tray.press("y", "Not printed: access is denied") < PROMPTLY
    tray.press("other\r", " 1%")
    tray.press("\x1b", "Not printed: it was called off")
    tray.quit()
    assert sorted(os.listdir()) == ["slow.marble", "slow.png"] and contents("slow.png") == b"old"


for check in [
    a_print_is_the_same_on_any_terminal,
    a_slow_print_is_called_off,
    a_signal_stops_the_command_and_finished_prints_stay,
    a_link_out_of_the_working_folder_gets_one_plain_line,
    a_print_that_permissions_forbid_is_refused_at_once,
]:
    with tempfile.TemporaryDirectory(dir=".") as folder:
        os.chdir(folder)
        check()
        os.chdir("..")
