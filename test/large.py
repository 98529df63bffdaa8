#!/usr/bin/env python3
"""Replays large and awkward streams through the built program, $PROGRAM, and checks its answers."""
import json
import os
import random
import re
import subprocess
import time

URI = "file:///big.txt"


def frame(**message):
    body = json.dumps(message, ensure_ascii=False).encode()
    return b"Content-Length: %d\r\n\r\n" % len(body) + body


def notify(method, **params):
    return frame(method="textDocument/" + method, params=params)


def write_log(pieces):
    with open("log", "wb") as log:
        log.writelines(pieces)


def span(line, start, end):
    return {"start": {"line": line, "character": start}, "end": {"line": line, "character": end}}


def covered_texts(printed):
    prefix = "    covers "
    return [json.loads(line[len(prefix) :]) for line in printed.split("\n") if line.startswith(prefix)]


def run(name, *arguments, code=0):
    start = time.monotonic()
    done = subprocess.run([os.environ["PROGRAM"], *arguments], capture_output=True, timeout=120)
    print(f"{name}, {arguments[0]}: {time.monotonic() - start:.1f} s")
    assert done.returncode == code, (name, done.returncode, done.stderr[:500])
    return done.stdout.decode()


def pick_range(rng, lines):
    """Returns a line's number, two indexes into it, and the same range in UTF-16 units."""
    number = rng.randrange(len(lines))
    start = rng.randrange(len(lines[number]) + 1)
    end = min(start + rng.randrange(6), len(lines[number]))
    first, last = (
        {"line": number, "character": len(lines[number][:index].encode("utf-16-le")) // 2}
        for index in (start, end)
    )
    return number, start, end, {"start": first, "end": last}


def check_session(name, lines, edit_count):
    """Edits at random, with a warning on every tenth version that only arrives at the end."""
    rng = random.Random(1)
    frames = [
        frame(id=1, method="initialize", params={"capabilities": {}}),
        frame(id=1, result={"capabilities": {}}),
        notify("didOpen", textDocument={"uri": URI, "version": 0, "text": "\n".join(lines)}),
    ]
    late, covered = [], []
    for version in range(1, edit_count + 1):
        number, start, end, where = pick_range(rng, lines)
        text = rng.choice(["", "x", "é😀", "word ", "a\nb" if len(lines) > 1 else "ab"])
        lines[number : number + 1] = (lines[number][:start] + text + lines[number][end:]).split("\n")
        document, changes = {"uri": URI, "version": version}, [{"range": where, "text": text}]
        frames.append(notify("didChange", textDocument=document, contentChanges=changes))
        if version % 10 == 0:
            number, start, end, where = pick_range(rng, lines)
            covered.append(lines[number][start:end])
            warnings = [{"range": where, "message": "look"}]
            late.append(notify("publishDiagnostics", **document, diagnostics=warnings))

    write_log(frames + late[::-1])
    assert f"versions 0 to {edit_count}\n" in run(name, "summary", "log")
    assert run(name, "show", "log", "big.txt") == "\n".join(lines)
    assert covered_texts(run(name, "warnings", "log", "--compare")) == covered


def check_late_warnings(name, lines, edit_count):
    """Each warning is carried to the end of the session, so this takes quadratic time."""
    check_session(name, lines, edit_count)
    closing = run(name, "misplaced", "log", code=1).splitlines()[-1]
    misplaced, in_place, unjudged = map(int, re.findall(r"\d+", closing.replace(",", "")))
    assert misplaced + in_place == edit_count // 10 and unjudged == 0


def check_slow_helper(keystrokes, typo_count, lag):
    """Types ahead of a line's typos, while the helper reports them all a few versions late."""
    lines = ["😀 teh"] * typo_count
    frames = [notify("didOpen", textDocument={"uri": URI, "version": 0, "text": "\n".join(lines)})]

    for version in range(1, keystrokes + 1):
        changes = [{"range": span(0, 0, 0), "text": "x"}]
        document = {"uri": URI, "version": version}
        frames.append(notify("didChange", textDocument=document, contentChanges=changes))
        seen = max(version - lag, 0)
        typos = [span(0, seen + 3, seen + 6)] + [span(line, 3, 6) for line in range(1, typo_count)]
        warnings = [{"range": where, "message": "typo"} for where in typos]
        frames.append(notify("publishDiagnostics", uri=URI, version=seen, diagnostics=warnings))

    write_log(frames)
    total = keystrokes * typo_count
    assert run("slow helper", "warnings", "log").endswith(f"quoted {total:,} of {total:,} warnings\n")
    printed = run("slow helper", "misplaced", "log", code=1).splitlines()
    assert printed[2] == f"message 3: {URI}, version 0 (from message 1)"
    assert printed[8:] == [
        '    drawn on version 1 (from message 2): " te"',
        "    belongs at 0:4-0:7",
        f"    and {keystrokes - 1:,} more like it, the last in message {len(frames)}",
        "",
        f"{keystrokes:,} misplaced, {total - keystrokes:,} in place, 0 unjudged",
    ]


def check_saves(lines, save_count, edits_per_save):
    """Starts with the file already open, and splits a cake in line 0 before every other save."""
    rng = random.Random(1)
    frames, notes, version = [], [], 0

    def edit(where, text):
        nonlocal version
        version += 1
        document, changes = {"uri": URI, "version": version}, [{"range": where, "text": text}]
        frames.append(notify("didChange", textDocument=document, contentChanges=changes))

    for save in range(save_count):
        for _ in range(edits_per_save):
            number, start, end, where = pick_range(rng, lines)
            lines[number] = lines[number][:start] + "é😀" + lines[number][end:]
            where["start"]["line"] = where["end"]["line"] = number + 1
            edit(where, "é😀")
        if save % 2 == 0:
            edit(span(0, 1, 1), "")
            taken = f"the text of version {version} is taken from this save"
            notes.append(f"note in message {len(frames) + 2}: {taken}")
        warnings = [{"range": span(0, 0, 2), "message": "look"}]
        frames.append(notify("publishDiagnostics", uri=URI, version=version, diagnostics=warnings))
        frames.append(notify("didSave", textDocument={"uri": URI}, text="\n".join(["🍰"] + lines)))

    write_log(frames)
    assert run("saves", "show", "log", "big.txt") == "\n".join(["🍰"] + lines)
    for command, closing in [
        ("summary", notes[-1]),
        ("warnings", f"quoted {save_count:,} of {save_count:,} warnings"),
        ("misplaced", f"0 misplaced, {save_count:,} in place, 0 unjudged"),
    ]:
        printed = run("saves", command, "log", code=1).splitlines()
        assert [line for line in printed if line.startswith("note ")] == notes
        assert printed[-1] == closing


def check_restarts(run_count):
    """Each run leaves a command unanswered, and warns just after the next run's request."""
    start = frame(id=0, method="initialize", params={"capabilities": {}})
    where = span(0, 0, 9)
    frames = [start]
    for number in range(1, run_count + 1):
        frames += [
            frame(id=0, result={"capabilities": {}}),
            notify("didOpen", textDocument={"uri": URI, "version": 1, "text": str(number)}),
            frame(id=number, method="workspace/executeCommand", params={}),
            start,
            notify("publishDiagnostics", uri=URI, version=1, diagnostics=[{"range": where, "message": "look"}]),
        ]

    write_log(frames)
    covered = covered_texts(run("restarts", "warnings", "log"))
    assert covered == [str(number) for number in range(1, run_count + 1)]


check_session("20,000 lines", ["let café = greet('😀'); // a line of ordinary length"] * 20_000, 100_000)
check_late_warnings("one long line", ["f('é😀');" * 50_000], 2_000)
check_late_warnings("short lines", ["let café = greet('😀');"] * 2_000, 10_000)
check_slow_helper(keystrokes=3_000, typo_count=35, lag=3)
check_saves(["let café = greet('😀');"] * 2_000, save_count=200, edits_per_save=50)
check_restarts(50_000)

# Searching for the next header mustn't go over the same bytes again and again.
for junk in [
    b"Content-Length: x",
    b"a: Content-Length: 1\n",
    b"a: b\n",
    b"Content-Type: a\n",
    b"Content-Type: a",
    b"sent Content-Type: a\n",
    b"a: b\nContent-Length: x\n",
    b"Content-Length: 9999999999\n\n",
    b"Content-Length: 2000000\n\n",
    b"Content-Length: 2000000\n\n--- Content-Length: x",
]:
    write_log([junk] * 200_000)
    assert "can't be read" in run(repr(junk), "summary", "log", code=1)
