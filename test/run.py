#!/usr/bin/env python3
"""Runs the built server on real sockets, with the largest job list, tray and letter that it takes.

The test runner sets PROGRAM and PORT. Give a number to feed that many letters in place of a tray's.
"""
import os
import socket
import subprocess
import sys
import time

PROGRAM, PORT = os.environ["PROGRAM"], int(os.environ["PORT"])
LETTERS, TRAY_SIZE, TO_INSERTER, TO_EXIT = 100_000, 5_000, 8, 14
FED = int(sys.argv[1]) if len(sys.argv) > 1 else TRAY_SIZE
JOB = "j" * 32
CYCLES_AT_ONCE = 25


def start_server(to_exit=TO_EXIT):
    return subprocess.Popen(
        [PROGRAM, "--operators", f"127.0.0.1:{PORT}", "--cameras", f"127.0.0.1:{PORT + 1}"]
        + ["--to-inserter", str(TO_INSERTER), "--to-exit", str(to_exit)],
        stdout=subprocess.PIPE,
    )


def connect(server):
    assert server.stdout.readline().startswith(b"listening"), "the server didn't start"
    return socket.create_connection(("127.0.0.1", PORT), timeout=60).makefile("rw")


def expect(desk, request, reply):
    """Checks the first line of the reply, and returns the other lines of a listing."""
    began = time.monotonic()
    print(request, file=desk, flush=True)
    got = desk.readline().rstrip()
    assert got == reply, f"{request[:60]} gave {got}"
    count = int(reply[3:]) if reply[3:].isdigit() else 0
    lines = [desk.readline().rstrip() for _ in range(count)]
    print(f"{time.monotonic() - began:6.2f}s {request.split()[0]}")
    return lines


def sheets(letter):
    return 99 if letter == 1 else 10 if letter > TRAY_SIZE else 2


def datagrams(cycle):
    """Letter n is fed in cycle n. The inserter can't read every tenth, which does no harm."""
    fed, sealed, leaving = cycle, cycle - TO_INSERTER, cycle - TO_EXIT
    codes = " ".join(f"{JOB}/1/{fed}/{sheet + 1}" for sheet in range(sheets(fed)))
    address = f"{JOB}/1/{sealed}/1" if sealed % 10 else "?"
    tray, position = divmod(leaving - 1, TRAY_SIZE)
    for station, letter, report in [
        ("FEEDER", fed, f"SHEETS {codes}"),
        ("INSERTER", sealed, f"SEALED {address}"),
        ("EXIT", leaving, f"STACKED {JOB}/1/{leaving}/1 t{tray} {position + 1}"),
    ]:
        yield f"{station} {cycle}", report if 1 <= letter <= FED else "EMPTY"


def feed(cycles):
    """Sends each report until it's confirmed, as a camera does."""
    began = time.monotonic()
    camera = socket.socket(socket.AF_INET, socket.SOCK_DGRAM)
    camera.connect(("127.0.0.1", PORT + 1))
    camera.settimeout(1)
    for at in range(0, len(cycles), CYCLES_AT_ONCE):
        waiting = dict(d for cycle in cycles[at : at + CYCLES_AT_ONCE] for d in datagrams(cycle))
        for _ in range(30):
            for heading, report in waiting.items():
                camera.send(f"{heading} {report}".encode())
            try:
                while waiting:
                    outcome, heading = camera.recv(100).decode().rstrip().split(" ", 1)
                    assert outcome == "OK" or heading.split(" ", 1)[1] not in waiting, heading
                    waiting.pop(heading, None)
                break
            except TimeoutError:
                continue
        assert not waiting, "the server stopped answering"
    print(f"{time.monotonic() - began:6.2f}s for {len(cycles)} cycles")


def repair(desk):
    """Fills a hand tray with the longest letters, and has the longest set take 200 of them back."""
    job, badge = "h" * 32, "b" * 32
    expect(desk, f"JOB {job} {'99 ' * LETTERS}", f"OK letters={LETTERS} sheets={99 * LETTERS}")
    began = time.monotonic()
    for letter in range(1, TRAY_SIZE + 1):
        codes = " ".join(f"{job}/1/{letter}/{sheet + 1}" for sheet in range(99))
        print(f"HAND h {letter} {badge} {codes}", file=desk, flush=True)
        assert desk.readline() == "OK cleared\n", letter
    print(f"{time.monotonic() - began:6.2f}s for {TRAY_SIZE} hand envelopes")

    expect(desk, f"HAND h {TRAY_SIZE + 1} {badge} ?", "ERR bad")
    strays = " ".join(f"{job}/1/{letter + 1}/99" for letter in range(200))
    expect(desk, f"HAND g 1 {badge} {strays}", "OK rejected reason=unexpected taken_back=200")
    for line in expect(desk, "PULLS h", "OK 200"):
        expect(desk, f"PULLED h {line.split()[0]}", "OK")
    expect(desk, f"RELEASE h {TRAY_SIZE - 200}", f"OK mailed={TRAY_SIZE - 200}")
    assert expect(desk, f"BYHAND {job}", f"OK {TRAY_SIZE - 200}") == [
        f"{letter} mailed tray=h position={letter} by={badge}"
        for letter in range(201, TRAY_SIZE + 1)
    ]

    # Another set spoils 200 letters that are outstanding.
    strays = " ".join(f"{job}/1/{LETTERS - letter}/99" for letter in range(200))
    expect(desk, f"HAND g 1 {badge} {strays}", "OK rejected reason=wrong_sheets taken_back=0")
    expect(desk, f"REPRINTS {job}", "OK 400")


def waste(desk):
    """Scans a tray's worth of ruined sheets, from all through the largest job."""
    job, step = "w" * 32, LETTERS // TRAY_SIZE
    expect(desk, f"JOB {job} {'99 ' * LETTERS}", f"OK letters={LETTERS} sheets={99 * LETTERS}")
    ruined = range(step, LETTERS + 1, step)
    began = time.monotonic()
    for letter in ruined:
        print(f"WASTE {job}/1/{letter}/99", file=desk, flush=True)
        assert desk.readline() == "OK listed=1\n", letter
    print(f"{time.monotonic() - began:6.2f}s for {len(ruined)} ruined sheets")

    listed = expect(desk, f"REPRINTS {job}", f"OK {len(ruined)}")
    assert listed == [f"{letter} sheets=99" for letter in ruined]


def jump(desk, cycle):
    """The line is at this cycle, and the cameras resume as far past it as they may."""
    feed(range(cycle + 10_000, cycle + 10_130))
    expect(desk, "LINE", f"OK running cycle={cycle + 10_130} awaiting=FEEDER,INSERTER,EXIT")


def main():
    assert start_server(to_exit=TO_INSERTER).wait(20) == 2, "an impossible layout was accepted"

    server = start_server()
    try:
        desk = connect(server)
        counts = [sheets(letter) for letter in range(1, LETTERS + 1)]
        job_list = " ".join(map(str, counts))
        expect(desk, f"JOB big {'1 ' * (LETTERS + 1)}", "ERR bad")
        expect(desk, f"JOB {JOB} {job_list}", f"OK letters={LETTERS} sheets={sum(counts)}")
        expect(desk, "START 1", "OK")

        # The server is killed with letters on the line, and has to carry on where it was.
        cycles = range(1, FED + TO_EXIT + 1)
        feed(cycles[:1000])
        server.kill()
        server.wait()
        server = start_server()
        desk = connect(server)
        feed(cycles[1000:])

        # The last letter fed has to be pulled if its run goes on, since the next wasn't seen.
        trays, pulled = FED // TRAY_SIZE, int(FED < LETTERS)
        for line in expect(desk, f"PULLS t{trays - 1}", f"OK {pulled}"):
            assert line.startswith(f"{TRAY_SIZE} from_front={TRAY_SIZE} reason=double_feed"), line
            expect(desk, f"PULLED t{trays - 1} {TRAY_SIZE}", "OK")
        for tray in range(trays):
            count = TRAY_SIZE - (pulled if tray == trays - 1 else 0)
            expect(desk, f"RELEASE t{tray} {count}", f"OK mailed={count}")

        left = LETTERS - FED + pulled
        expect(desk, f"END {JOB} 1", f"OK listed={LETTERS - FED}")
        listed = expect(desk, f"REPRINTS {JOB}", f"OK {left}")
        if left:
            expect(desk, f"REPRINT {JOB}", "OK run=2")
            assert expect(desk, f"RUN {JOB} 2", f"OK {left}") == listed
            status = f"OK runs=2 outstanding={left} complete=0 listed=0 mailed={LETTERS - left}"
            expect(desk, f"STATUS {JOB}", status)
        else:
            expect(desk, f"FORGET {JOB}", "OK")

        expect(desk, f"JOB wrong {job_list}", f"OK letters={LETTERS} sheets={sum(counts)}")
        expect(desk, "CANCEL wrong", "OK")
        repair(desk)
        waste(desk)
        jump(desk, cycles.stop)
        expect(desk, "STOP", "OK")
        server.terminate()
        assert server.wait(20) == 0, "the server didn't stop cleanly"
    finally:
        server.kill()


main()
