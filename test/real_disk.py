#!/usr/bin/env python3
"""Tries the built program, $PROGRAM, on what only a real disk shows. It runs in an empty folder."""
import errno
import fcntl
import mmap
import os
import stat
import struct
import subprocess
import time
from pathlib import Path

PROGRAM = os.environ["PROGRAM"]


def unpick(*arguments, exit_code=0):
    ended = subprocess.run([PROGRAM, *arguments], capture_output=True, text=True)
    assert (ended.returncode, ended.stderr) == (exit_code, ""), ended
    return ended.stdout


def apply(*options, exit_code=0):
    return unpick("apply", ".", *options, exit_code=exit_code)


def clone(*shows):
    for show in shows:
        subprocess.run(["cp", "-al", "hamlet", show], check=True)


def files_in(show):
    """The names of each inode in a show."""
    files = {}
    for folder, _, names in os.walk(show):
        for name in names:
            path = os.path.join(folder, name)
            files.setdefault(os.lstat(path).st_ino, []).append(path)
    return files


def describe(path):
    found = os.lstat(path)
    facts = [found.st_mode, found.st_uid, found.st_gid, found.st_mtime_ns]
    if stat.S_ISLNK(found.st_mode):
        facts.append(os.readlink(path))
    if stat.S_ISREG(found.st_mode):
        facts.append(Path(path).read_bytes())
    attributes = os.listxattr(path, follow_symlinks=False)
    facts.append({name: os.getxattr(path, name, follow_symlinks=False) for name in attributes})
    return facts


def seen_within(shows):
    """All that has to stay the same: which of a show's names are linked, and what they lead to."""
    groups = [paths for show in shows for paths in files_in(show).values()]
    return {frozenset(paths): describe(paths[0]) for paths in groups}


def check_separation(run=apply):
    shows = ["hamlet", "lear", "tosca"]
    clone(*shows[1:])
    offer_access("tosca")  # No copy may inherit this.
    before = seen_within(shows)
    run()
    assert seen_within(shows) == before
    assert len({inode for show in shows for inode in files_in(show)}) == len(before)
    assert sorted(os.listdir()) == shows


def access_list(user):
    """A POSIX ACL, as Linux stores it, that lets one more user read and write."""
    entries = [(0x01, 6, -1), (0x02, 6, user), (0x04, 4, -1), (0x10, 6, -1), (0x20, 0, -1)]
    return struct.pack("<I", 2) + b"".join(struct.pack("<HHi", *entry) for entry in entries)


def offer_access(folder):
    """Has each new file in the folder inherit an ACL, if the disk has those."""
    try:
        os.setxattr(folder, "system.posix_acl_default", access_list(42))
    except OSError as failure:
        if failure.errno != errno.ENOTSUP:
            raise


def test_modes_owners_and_attributes():
    for name, mode in [("plain", 0o666), ("locked", 0o400), ("tool", 0o6755), ("listed", 0o640)]:
        Path("hamlet", name).write_text(name)
        if os.geteuid() == 0:
            os.chown(f"hamlet/{name}", 1234, 5678)
        os.chmod(f"hamlet/{name}", mode)
    try:
        os.setxattr("hamlet/plain", "user.cloth", b"silk")
        os.setxattr("hamlet/listed", "system.posix_acl_access", access_list(41))
        # No copy may inherit this one.
        os.setxattr("hamlet", "system.posix_acl_default", access_list(42))
    except OSError as failure:
        if failure.errno != errno.ENOTSUP:
            raise
    check_separation()


def test_copy_keeps_the_access_time():
    for name, mode in [("plain", 0o644), ("tool", 0o4755)]:
        Path("hamlet", name).write_text(name)
        os.link(f"hamlet/{name}", f"hamlet/also-{name}")
        os.chmod(f"hamlet/{name}", mode)
        os.utime(f"hamlet/{name}", ns=(1000, 2000))
    os.chmod("hamlet", 0o1777)
    clone("lear")
    apply()
    for path in Path("lear").iterdir():
        assert (path.stat().st_atime_ns, path.stat().st_mtime_ns) == (1000, 2000), path


def test_pipe_is_reported():
    os.mkfifo("hamlet/pipe", 0o600)
    try:
        os.setxattr("hamlet/pipe", "system.posix_acl_access", access_list(41))
    except OSError as failure:
        if failure.errno != errno.ENOTSUP:
            raise
    Path("hamlet/cape").write_text("cape")
    clone("lear")
    offer_access("lear")
    before = seen_within(["hamlet", "lear"])
    assert apply(exit_code=1).endswith("shared:\n  lear/pipe: this kind of file can't be copied\n")
    assert seen_within(["hamlet", "lear"]) == before
    assert os.path.samefile("hamlet/pipe", "lear/pipe") and os.stat("lear/cape").st_nlink == 1


def test_odd_names_and_kinds():
    for name in [b"line\nbreak", b"\xff\xfe", b"-rf", b"n" * 255]:
        Path(os.fsdecode(b"hamlet/" + name)).write_bytes(name)
    Path("hamlet/empty").touch()
    os.mkdir(b"hamlet/act \xe9")
    os.link(b"hamlet/-rf", b"hamlet/act \xe9/again")
    os.symlink("/nowhere/./at/all", "hamlet/link")
    check_separation()


def test_folder_that_everyone_can_write():
    Path("hamlet/cape").write_text("cape")
    os.link("hamlet/cape", "hamlet/cloak")
    os.chmod("hamlet", 0o1777)
    check_separation()


def test_path_longer_than_the_system_takes():
    shop = os.getcwd()
    Path("hamlet/cape").write_text("cape")
    for folder in ["lear"] + ["d" * 60] * 100:
        os.mkdir(folder)
        os.chdir(folder)
    os.link(f"{shop}/hamlet/cape", "cape")
    bottom = os.open(".", os.O_RDONLY)
    os.chdir(shop)
    apply()
    assert os.stat("cape", dir_fd=bottom).st_nlink == 1
    subprocess.run(["rm", "-r", "lear"], check=True)  # Few other tools could remove it.


def test_holes_are_kept():
    with open("hamlet/scan", "wb") as scan:
        scan.seek(5_000_000)
        scan.write(b"hem" * 5000)
        scan.truncate(20_000_000)
    check_separation()
    assert os.stat("lear/scan").st_blocks <= os.stat("hamlet/scan").st_blocks


def test_mapped_file_is_reported():
    Path("hamlet/cape").write_text("cape")
    clone("lear")
    with open("lear/cape", "r+b") as cape, mmap.mmap(cape.fileno(), 0):
        report = apply("--retries", "0", exit_code=1)
    assert report.endswith("Still shared:\n  lear/cape: a program has it open for writing\n")
    assert os.path.samefile("hamlet/cape", "lear/cape")


def test_socket_is_reported():
    os.mknod("hamlet/socket", stat.S_IFSOCK | 0o600)
    clone("lear")
    assert apply(exit_code=1).endswith("lear/socket: this kind of file can't be copied\n")


def test_run_above_is_noticed_through_a_link():
    os.makedirs("hamlet/act1")
    os.symlink("hamlet/act1", "shortcut")

    def refusal():
        ended = subprocess.run([PROGRAM, "apply", "shortcut"], capture_output=True, text=True)
        assert (ended.returncode, ended.stdout) == (2, ""), ended
        return ended.stderr.replace('"', "")

    hamlet = os.open("hamlet", os.O_RDONLY)
    fcntl.flock(hamlet, fcntl.LOCK_EX)
    assert f"{os.getcwd()}/hamlet is locked: another run or another program" in refusal()
    os.close(hamlet)
    Path("hamlet/.unpick-journal").touch()
    assert f"{os.getcwd()}/hamlet is unfinished" in refusal()
    unpick("remember", "hamlet", "--common", "act1")
    assert f"{os.getcwd()}/hamlet/.unpick-boundaries" in refusal()


def test_list_holds_odd_names_and_survives_a_move_and_a_clone():
    # In order of their bytes. As text, the one that isn't UTF-8 would come last.
    names = [b" a ", b"-rf", b"line\nskip x", b"n" * 255, b"\x80", "é".encode()]
    shown = [" a ", "-rf", r"line\x0askip x", "n" * 255, r"\x{80}", "é"]
    listing = "".join(f"common {name}\n" for name in shown)
    os.makedirs("shop/lear")
    for name in names:
        os.mkdir(b"shop/" + name)
        Path(os.fsdecode(b"shop/lear/" + name)).touch()
        os.link(b"shop/lear/" + name, b"shop/" + name + b"/block")
    assert unpick("remember", "shop", *[b"--common=" + name for name in names[::-1]]) == listing

    os.rename("shop", "moved")
    assert unpick("apply", "moved").endswith("Nothing needs separating.\n")
    subprocess.run(["cp", "-al", "moved", "clone"], check=True)
    os.chmod("clone", 0o1777)
    assert unpick("forget", "clone", "--", *names[:-1]) == "common é\n"
    assert unpick("boundaries", "moved") == listing


def test_long_list_with_kills():
    shows = [f"show-{number:04}" for number in range(2000)]
    for show in shows:
        os.mkdir(show)
    command = ["remember", ".", *[f"--show={show}" for show in shows]]
    old = unpick("remember", ".", "--common", "hamlet")
    new = "".join(f"show {show}\n" for show in shows) + old
    for step in range(20):
        process = subprocess.Popen([PROGRAM, *command], stdout=subprocess.DEVNULL)
        time.sleep(0.005 * step)
        process.kill()
        process.wait()
        assert unpick("boundaries", ".") in [old, new]
    assert unpick(*command) == new
    assert apply() == "Using the saved boundaries.\nNothing needs separating.\n"
    assert unpick("forget", ".", "hamlet", *shows) == "No boundaries are saved.\n"
    assert sorted(os.listdir()) == ["hamlet", *shows]


def test_many_files_with_kills():
    for number in range(2000):
        folder = Path(f"hamlet/{number % 50}")
        folder.mkdir(exist_ok=True)
        (folder / str(number)).write_text(str(number))
        os.link(folder / str(number), f"hamlet/also-{number}")

    def run_with_kills():
        for step in range(1, 12):
            process = subprocess.Popen([PROGRAM, "apply", "."], stdout=subprocess.DEVNULL)
            time.sleep(0.02 * step)
            process.kill()
            process.wait()
        apply()

    check_separation(run_with_kills)


def test_one_show_at_a_time_with_kills():
    for number in range(1000):
        Path(f"hamlet/{number}").write_text(str(number))
        os.link(f"hamlet/{number}", f"hamlet/also-{number}")

    def run_with_kills():
        shows = ["hamlet", "tosca", "lear"]
        for chosen in shows:
            before = {show: files_in(show) for show in shows if show != chosen}
            for step in range(1, 8):
                command = [PROGRAM, "apply", ".", "--only", chosen]
                process = subprocess.Popen(command, stdout=subprocess.DEVNULL)
                time.sleep(0.04 * step)
                process.kill()
                process.wait()
            assert apply("--only", chosen).startswith(f"Only these shows: {chosen}\n")
            assert {show: files_in(show) for show in before} == before
            assert all(files_in(chosen).keys().isdisjoint(files) for files in before.values())

    check_separation(run_with_kills)


top = os.getcwd()
for title, test in list(globals().items()):
    if title.startswith("test_"):
        os.makedirs(f"{top}/{title}/hamlet")
        os.chdir(f"{top}/{title}")
        test()
