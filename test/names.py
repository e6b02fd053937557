#!/usr/bin/env python3
"""Gives $PROGRAM one file in two roles, in each way that a file can be reached. It has to refuse
and change nothing. But the shell may join its two streams, and then all of the output is there.
Two outputs that are apart have to be accepted, whatever each one is."""
import itertools
import os
import subprocess
import tempfile

TIME_LIMIT = 60
LOG = "1 alloc 0x10 8\n2 free 0x20\n"
TRACE_LINE, DOUBT = "1 1:1 alloc 0x10 8\n", ":2: contradiction: free 0x20"

# `{}` is the file's name. The shell appends, so that any change to a log is the program's own.
ROLES = {
    "log": ["{}"],
    "other log": ["{}"],
    "trace": ["-o {}", ">> {}", "-o /dev/stdout >> {}"],
    "doubts": ["-d {}", "2>> {}", "-d /dev/stderr 2>> {}"],
}
APART = {"log": "log", "other log": "empty", "trace": "> trace", "doubts": "2> doubts"}
NAMES = ["shared", "./shared", "link", "link_to_link", "hard_link"]


def read(name):
    return open(name).read() if os.path.isfile(name) else ""


def try_sharing(kind, shared):
    """`shared` has the words for two of the roles. Returns what went wrong, if anything did."""
    before = LOG if kind == "file" and "log" in "".join(shared) else ""
    for name, text in [("log", LOG), ("empty", "")] + [("shared", before)] * (kind == "file"):
        with open(name, "w") as file:
            file.write(text)
    if kind == "pipe":
        os.mkfifo("shared")
    if kind != "missing":
        os.link("shared", "hard_link")
    os.symlink("shared", "link")
    os.symlink("link", "link_to_link")

    # A pipe is held open at both ends, so that the shell needn't wait to open it.
    holder = "exec 9<> shared;" if kind == "pipe" else ""
    words = " ".join({**APART, **shared}.values())
    command = f'{holder} exec "$PROGRAM" {words} 9>&-'
    try:
        run = subprocess.run(command, shell=True, capture_output=True, timeout=TIME_LIMIT)
    except subprocess.TimeoutExpired:
        return "it hangs"

    after = read("shared")
    if words.count(">>") == 2 and words.count("/dev/") < 2:
        is_whole = run.returncode == 1 and TRACE_LINE in after and DOUBT in after
        return None if is_whole else "output was lost"
    if run.returncode != 2:
        return f"it exits with {run.returncode}"

    # Standard error gets the refusal, wherever it leads.
    kept = [line for line in after.splitlines(True) if not line.startswith("heapmend: ")]
    return None if "".join(kept) == before else "the file changed"


def cases():
    for first, second in itertools.combinations(ROLES, 2):
        kinds = ["file", "missing"] if first == "trace" else ["file", "pipe"]
        for kind, a, b, name in itertools.product(kinds, ROLES[first], ROLES[second], NAMES):
            if (kind, name) != ("missing", "hard_link"):
                yield kind, {first: a.format("shared"), second: b.format(name)}
                yield kind, {first: a.format(name), second: b.format("shared")}


# What to do first, and the output's name. All that it's given ends up in the file `{}`.
OUTPUTS = {
    "a new file": ("", "{}"),
    "an old file": ("echo old > {};", "{}"),
    "a link to a new file": ("ln -s {} {}.link;", "{}.link"),
    "a named pipe": ("mkfifo {}.pipe; timeout 60 cat {}.pipe > {} &", "{}.pipe"),
    "the shell's pipe": ("", ">(cat > {})"),
    "a descriptor": ("exec {{}}> {};", "/dev/fd/${}"),
}


def try_apart(trace, doubts):
    with open("log", "w") as file:
        file.write(LOG)
    (before_a, a), (before_b, b) = (
        [part.replace("{}", name) for part in OUTPUTS[kind]]
        for kind, name in [(trace, "trace"), (doubts, "doubts")]
    )
    # The readers hold standard error open, so this waits for them too.
    command = ["bash", "-c", f'{before_a} {before_b} "$PROGRAM" log -o {a} -d {b}']
    run = subprocess.run(command, capture_output=True)
    return run.returncode == 1 and TRACE_LINE in read("trace") and DOUBT in read("doubts")


top, count = os.getcwd(), 0
for pair in itertools.product(OUTPUTS, OUTPUTS):
    with tempfile.TemporaryDirectory(dir=top) as folder:
        os.chdir(folder)
        assert try_apart(*pair), pair

for kind, shared in cases():
    with tempfile.TemporaryDirectory(dir=top) as folder:
        os.chdir(folder)
        problem = try_sharing(kind, shared)
        assert problem is None, (problem, kind, shared)
        count += 1
print(f"{count} ways to share a file")
