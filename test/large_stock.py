#!/usr/bin/env python3
"""Opens the drop with 5,000 more packets in stock, types into it, and checks that that's quick."""
import fcntl
import json
import os
import pty
import resource
import shutil
import struct
import subprocess
import termios
import threading
from pathlib import Path

EXAMPLES = Path(__file__).resolve().parent.parent / "examples"
RIGHT, BACK_TAB = "\x1b[C", "\x1b[Z"
MOST_SECONDS = 2  # Of processor time, so that a busy machine doesn't count against it.
GIVE_UP_SECONDS = 30


def write_job(kind_of, pave):
    """The new packets go round the sizes from 1.0 to 5.9 mm, in tenths."""
    packets = [f"X{n},{kind_of(n)},{(10 + n % 50) / 10},100,0.01,500\n" for n in range(5000)]
    Path("stock.csv").write_text((EXAMPLES / "stock.csv").read_text() + "".join(packets), "utf-8")
    design = json.loads((EXAMPLES / "drop/design.json").read_text())
    design["parts"][-1]["kind"] = pave
    shutil.rmtree("job", ignore_errors=True)
    os.mkdir("job")
    Path("job/design.json").write_text(json.dumps(design))


def drain(terminal):
    try:
        while os.read(terminal, 65536):
            pass
    except OSError:  # The program has closed its end.
        pass


def seconds_for(keys):
    terminal, its_end = pty.openpty()
    fcntl.ioctl(terminal, termios.TIOCSWINSZ, struct.pack("HHHH", 24, 80, 0, 0))
    before = resource.getrusage(resource.RUSAGE_CHILDREN)
    command = [os.environ["PROGRAM"], "job", "stock.csv", "--rates", EXAMPLES / "rates.csv"]
    editor = subprocess.Popen(command, stdin=its_end, stdout=its_end, start_new_session=True)
    os.close(its_end)
    try:
        os.read(terminal, 1)  # It has taken over the terminal.
        threading.Thread(target=drain, args=[terminal], daemon=True).start()
        os.write(terminal, keys.encode())
        assert editor.wait(GIVE_UP_SECONDS) == 0
    finally:
        editor.kill()
    after = resource.getrusage(resource.RUSAGE_CHILDREN)
    return after.ru_utime + after.ru_stime - before.ru_utime - before.ru_stime


for pave in ("diamond", "topaz 99"):
    write_job(lambda n: f"topaz {n // 50}", pave)
    seconds = seconds_for(20 * RIGHT + "pq")
    assert seconds < MOST_SECONDS, (pave, seconds)
    sheet = Path("job/sheet.txt").read_text("utf-8")
    assert (" 216 stones" if pave == "diamond" else "mm topaz 99") in sheet

# Whatever the kinds are called, so is each sort of key: moving, zooming, changing the pavé's kind,
# undoing, adding a part, the stock page, the quote's page and printing.
for kind_of in (
    lambda n: f"sapphire {n // 50}",
    lambda n: f"yellow cz {n // 50}",
    lambda n: f"पुखराज {n // 50}",
    lambda n: f"sapphire {n}",
    lambda n: f"topaz {n}",
    lambda n: f"{20 * 'very '}rare spinel {n:04}",
):
    write_job(kind_of, kind_of(4950))
    seconds = seconds_for(5 * RIGHT + "zZ" + BACK_TAB + "kumusq$qpq")
    assert seconds < MOST_SECONDS, (kind_of(4950), seconds)
    assert f"mm {kind_of(4950)}" in Path("job/quote.txt").read_text("utf-8")
