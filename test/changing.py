#!/usr/bin/env python3
# Changes a folder on a real disk, while the program is busy with the one before it.
import glob, os, shutil, signal, subprocess


def add(path):
    os.makedirs(os.path.dirname(path), exist_ok=True)
    open(path, "w").close()


def has_open(process, folder):
    try:
        return any(os.readlink(fd).endswith(folder) for fd in glob.glob(f"/proc/{process.pid}/fd/*"))
    except OSError:  # it closed one, or ended, meanwhile
        return False


def rename():
    os.rename("traps/zed", "traps/zoe")


def remove():
    shutil.rmtree("traps/zed")


# The new folder may well get the old one's inode.
def replace():
    remove()
    os.mkdir("traps/zed")


for frame in range(30_000):
    add(f"traps/ann/cam/IMG_{frame:06}.JPG")

runs = [("index", rename), ("report", rename), ("ask", rename), ("index", remove), ("index", replace)]
for command, change in runs:
    add("traps/zed/03-04-11.csv")
    with open("out", "w") as out:
        process = subprocess.Popen(
            [os.environ["PROGRAM"], command, "traps"], stdout=out, stderr=subprocess.PIPE, text=True
        )

    # If a busy machine lets the run get further, it has the file, and that's right too.
    while process.poll() is None and not has_open(process, "/ann/cam"):
        pass

    process.send_signal(signal.SIGSTOP)
    change()
    process.send_signal(signal.SIGCONT)
    errors = process.communicate()[1]
    output = open("out").read()
    print(command, change.__name__, process.returncode, errors.strip())
    if "zed/03-04-11.csv" in output:
        assert (process.returncode, errors) == (0, "")
    else:
        assert process.returncode == 1 and '"zed' in errors
        assert output.count("IMG_") == 30_000 or command != "index"

    for folder in ["traps/zed", "traps/zoe"]:
        shutil.rmtree(folder, ignore_errors=True)
