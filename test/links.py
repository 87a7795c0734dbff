#!/usr/bin/env python3
# Runs the built program, $PROGRAM, with each way to name the input, the output and the temporary
# folder. Only a real run keeps to the limits in package.stet, which treat links specially.
import itertools
import os
import subprocess
import sys
import tempfile
from pathlib import Path

CONTENTS = b"a\nb\na\n"
ANSWERS = {"": b"a\nb\n", "--dropped": b"a\n"}
REDIRECTIONS = [">> {}", "1<> {}", "-o /dev/stdout >> {}", "-o /dev/fd/3 3>> {}"]
REDIRECTIONS += [">> {} 2>&1", "--stats 2<> {}", "-o /dev/stderr 2>> {}", "-o data/f 2>> {}"]

# A link may lead anywhere within /tmp, where scripts are started, so the files have to be elsewhere.
if not os.access("/var/tmp", os.W_OK):
    Path(os.environ["SKIP_FILE"]).write_text("/var/tmp can't be written")
    sys.exit()

elsewhere = tempfile.TemporaryDirectory(dir="/var/tmp")
disk, work = Path(elsewhere.name, "disk"), Path(elsewhere.name, "work")
source, saved = disk / "f", disk / "saved"


def files_on_disk():
    return {path: path.read_bytes() for path in disk.iterdir()}


# Returns the exit code, what was printed, and the files on the disk that are new or have changed.
def run(arguments):
    saved.unlink(missing_ok=True)
    source.write_bytes(CONTENTS)
    before = files_on_disk()
    result = subprocess.run(arguments, shell=True, capture_output=True)
    after = files_on_disk()
    changed = [path for path in before | after if before.get(path) != after.get(path)]
    return result.returncode, result.stdout, {path: after.get(path) for path in changed}


def expect(command, outcome):
    actual = run(command)
    assert actual == outcome, f"{command}: expected {outcome}, but got {actual}"


def check(in_tmp):
    refused = (1, b"", {})
    names = ["../disk/f", "data/f", "link", "chain", f"{in_tmp}/link", f"{in_tmp}/data/f"]
    folders = [".", "..", "../disk", "/", "/tmp", in_tmp, "/dev"]
    starts = [f'"$PROGRAM" -T {folder}' for folder in folders]
    starts += [f'TMPDIR={folder} "$PROGRAM" -T ../disk' for folder in folders]
    for start, name, (option, answer) in itertools.product(starts, names, ANSWERS.items()):
        command = f"{start} {option} {name}"

        # No stream is a way to change the input.
        for redirection in REDIRECTIONS:
            expect(f"{command} {redirection.format('../disk/f')}", refused)

        # The input is read wherever its links lead, and an output's real path works. These runs
        # would make a file in the temporary folder, so they leave the system's own folders alone.
        if not start.endswith((" /", " /dev")):
            expect(command, (0, answer, {}))
            expect(f"{command} -o ../disk/saved", (0, b"", {saved: answer}))
            expect(f"{command} -o ../disk/f", refused if option else (0, b"", {source: answer}))

    # Anyone can plant a link in a temporary folder, so nothing is written through one.
    for folder, option in itertools.product([".", in_tmp], ANSWERS):
        for name in ["../disk/f", f"{folder}/link"]:
            command = f'TMPDIR=. "$PROGRAM" {option} {name}'
            for through in ["-o {}/link", "-o {}/data/f", "-o {}/data/saved", "-T {}/data"]:
                expect(f"{command} {through.format(folder)}", refused)


with elsewhere, tempfile.TemporaryDirectory(dir="/tmp") as in_tmp:
    disk.mkdir()
    work.mkdir()
    os.chdir(work)
    for folder in [".", in_tmp]:
        os.symlink(source, f"{folder}/link")
        os.symlink(disk, f"{folder}/data")
    os.symlink(f"{in_tmp}/data/f", "chain")
    check(in_tmp)
