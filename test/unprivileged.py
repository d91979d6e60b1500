#!/usr/bin/env python3
"""Tries the built program, $PROGRAM, with no more rights than an ordinary user has.

Under root it stays root, but without the capabilities that let root ignore modes and give files
away. Only root can set up the cases with another owner. It runs in an empty folder.
"""
import fcntl
import itertools
import os
import signal
import struct
import subprocess
import time
from contextlib import contextmanager
from pathlib import Path

PROGRAM = os.environ["PROGRAM"]
IS_ROOT = os.geteuid() == 0
WITHOUT_PRIVILEGES = ["setpriv", "--bounding-set=-all", "--inh-caps=-all"] if IS_ROOT else []
WITHOUT_LEASES = ["setpriv", "--bounding-set=-lease", "--inh-caps=-lease"]  # Root, as in Docker.
NOT_FAITHFUL = "a copy couldn't be given the same owner, mode and attributes"


def unpick(name, *options, exit_code, root="shop", rights=WITHOUT_PRIVILEGES):
    command = [*rights, PROGRAM, name, root, *options]
    ended = subprocess.run(command, capture_output=True, text=True)
    assert ended.returncode == exit_code, ended
    return ended


def apply(*options, exit_code):
    return unpick("apply", *options, exit_code=exit_code)


def still_shared():
    ended = apply(exit_code=1)
    assert ended.stderr == "", ended
    return ended.stdout.split("Still shared:\n")[1].splitlines()


def add_file(*paths):
    for path in paths:
        Path("shop", path).parent.mkdir(parents=True, exist_ok=True)
    Path("shop", paths[0]).write_text(paths[0])
    for path in paths[1:]:
        os.link(f"shop/{paths[0]}", f"shop/{path}")


def linked_names():
    """The names of each file, temporary ones included."""
    files = {}
    for path in sorted(Path("shop").rglob("*")):
        if not path.is_dir():
            files.setdefault(path.stat().st_ino, []).append(str(path.relative_to("shop")))
    return [" ".join(paths) for paths in files.values()]


@contextmanager
def mode_of(path, mode):
    before = os.stat(path).st_mode
    os.chmod(path, mode)
    try:
        yield
    finally:
        os.chmod(path, before)


@contextmanager
def working_in(folder):
    before = os.getcwd()
    os.chdir(folder)
    try:
        yield
    finally:
        os.chdir(before)


def test_own_read_only_file_is_separated():
    add_file("a/x", "b/x", "b/y")
    os.chmod("shop/a/x", 0o2555)
    apply(exit_code=0)
    assert linked_names() == ["a/x", "b/x b/y"]
    assert os.stat("shop/b/x").st_mode == os.stat("shop/a/x").st_mode


def test_file_with_another_owner_or_group_is_reported():
    if not IS_ROOT:
        return
    for name, user, group in [("group", -1, 5678), ("user", 1234, -1)]:
        add_file(f"a/{name}", f"b/{name}")
        os.chown(f"shop/a/{name}", user, group)
    add_file("a/x", "b/x")
    assert still_shared() == [f"  b/group: {NOT_FAITHFUL}", f"  b/user: {NOT_FAITHFUL}"]
    assert linked_names() == ["a/group b/group", "a/user b/user", "a/x", "b/x"]


def test_file_that_may_be_open_for_writing_is_left():
    if not IS_ROOT:
        return
    add_file("hamlet/cape", "hamlet/ghost", "lear/cape", "lear/ghost")
    add_file("hamlet/mine", "lear/mine")
    os.chown("shop/lear/cape", 1234, 1234)
    with open("shop/lear/cape", "a") as cape:
        ended = unpick("apply", rights=WITHOUT_LEASES, exit_code=1)
        cape.write(" hem")
    [line] = ended.stdout.split("Still shared:\n")[1].splitlines()
    assert line.startswith("  lear/cape, lear/ghost: ") and "open for writing" in line, line
    assert line.endswith("--nobody-working") and ended.stderr == "", ended
    assert Path("shop/lear/cape").read_text() == "hamlet/cape hem"
    assert os.stat("shop/lear/mine").st_nlink == 1

    unpick("apply", "--nobody-working", rights=WITHOUT_LEASES, exit_code=0)
    assert os.stat("shop/lear/cape").st_nlink == 2


def test_owner_gains_no_privilege_by_writing_into_the_copy(mode=0o2755):
    if not IS_ROOT:
        return
    size = 256 << 20
    add_file("hamlet/cape", "lear/cape", "lear/ghost")
    Path("shop/lear/cape").write_bytes(b"wool" * (size // 4))
    os.chown("shop/lear/cape", -1, 5678)
    os.chmod("shop/lear/cape", mode)
    net_raw = struct.pack("<5I", 0x2000001, 1 << 13, 0, 0, 0)
    os.setxattr("shop/lear/cape", "security.capability", net_raw)
    original = os.stat("shop/lear/cape")

    def copies():
        try:
            found = [path for path in Path("shop/lear").rglob("*") if ".unpick-" in str(path)]
            return [path for path in found if path.stat().st_size == size]
        except FileNotFoundError:
            return []

    # The run is stopped while it reads the copy back, unless this machine is too busy to catch that.
    run = subprocess.Popen([PROGRAM, "apply", "shop"], stdout=subprocess.DEVNULL)
    while run.poll() is None and not copies():
        time.sleep(0.001)
    time.sleep(0.02)
    run.send_signal(signal.SIGSTOP)
    time.sleep(0.2)
    if os.path.samestat(os.stat("shop/lear/cape"), original):
        os.link(copies()[0], "mine")
        write = ["dd", "of=mine", "conv=notrunc", "status=none"]
        subprocess.run([*WITHOUT_PRIVILEGES, *write], input=b"MINE", check=True)
    run.send_signal(signal.SIGCONT)
    run.wait()

    assert os.path.samefile("shop/lear/cape", "shop/lear/ghost")
    assert not os.path.samefile("shop/lear/cape", "shop/hamlet/cape")
    for path in filter(Path.is_file, Path().rglob("*")):
        is_true = path.read_bytes()[:4] == b"wool"
        assert is_true or path.name not in ["cape", "ghost"], path
        assert path.stat().st_mode & 0o2000 == (mode & 0o2000 if is_true else 0), path
        assert ("security.capability" in os.listxattr(path)) == is_true, path
        path.unlink()


def test_owner_gains_no_capability_alone_either():
    test_owner_gains_no_privilege_by_writing_into_the_copy(mode=0o755)


def test_unreadable_journal_of_another_user_is_refused():
    if not IS_ROOT:
        return
    add_file("a/x", "b/x")
    Path("shop/.unpick-journal").touch(0o600)
    os.chown("shop/.unpick-journal", 1234, -1)
    assert 'shop/.unpick-journal" belongs to user 1234' in apply(exit_code=2).stderr
    assert linked_names() == [".unpick-journal", "a/x b/x"]


def test_unreadable_file_is_reported():
    add_file("a/x", "b/x")
    add_file("a/y", "b/y")
    with mode_of("shop/a/x", 0o200):
        [line] = still_shared()
    assert line.startswith("  b/x: ") and line.endswith("denied"), line
    assert linked_names() == ["a/x b/x", "a/y", "b/y"]


def test_show_with_a_read_only_folder_is_left_whole():
    add_file("a/x", "b/x", "b/z/x", "c/x")
    with mode_of("shop/b/z", 0o555):
        [line] = still_shared()
    assert line.startswith("  b/x, b/z/x: ") and line.endswith("denied"), line
    assert linked_names() == ["a/x b/x b/z/x", "c/x"]

    apply(exit_code=0)
    assert linked_names() == ["a/x", "b/x b/z/x", "c/x"]


def test_read_only_show_can_keep_the_original():
    add_file("a/x", "b/x")
    with mode_of("shop/a", 0o555):
        apply(exit_code=0)
    assert linked_names() == ["a/x", "b/x"]


def test_read_only_root_stops_the_run():
    add_file("a/x", "b/x")
    with mode_of("shop", 0o555):
        assert "denied" in apply(exit_code=1).stderr
    assert linked_names() == ["a/x b/x"]


def test_unreadable_folder_stops_the_run_unless_skipped():
    add_file("a/x", "b/x", "b/z/x")
    for mode in [0o000, 0o300, 0o600]:
        with mode_of("shop/b/z", mode):
            ended = apply(exit_code=2)
        assert ended.stdout == "" and "b/z" in ended.stderr and "denied" in ended.stderr, ended
        assert linked_names() == ["a/x b/x b/z/x"]

    with mode_of("shop/b/z", 0):
        apply("--skip", "b/z", exit_code=0)
    assert linked_names() == ["a/x", "b/x", "b/z/x"]


def test_list_of_another_user_is_obeyed_and_can_be_changed():
    add_file("a/x", "b/x")
    unpick("remember", "--common", "a", exit_code=0)
    if IS_ROOT:
        os.chown("shop/.unpick-boundaries", 1234, 5678)
    apply(exit_code=0)
    assert linked_names() == [".unpick-boundaries", "a/x b/x"]

    umask = os.umask(0o077)
    assert unpick("remember", "--show", "b", exit_code=0).stdout == "show b\ncommon a\n"
    os.umask(umask)
    assert os.stat("shop/.unpick-boundaries").st_mode & 0o777 == 0o644


def test_unreadable_list_stops_every_command():
    add_file("a/x", "b/x")
    unpick("remember", "--common", "a", exit_code=0)
    with mode_of("shop/.unpick-boundaries", 0):
        for command in ["plan", "apply", "boundaries", "remember --show b", "forget a"]:
            ended = unpick(*command.split(), exit_code=2)
            assert ended.stdout == "" and "shop/.unpick-boundaries" in ended.stderr, ended
    assert linked_names() == [".unpick-boundaries", "a/x b/x"]


def test_unreadable_folder_can_only_be_remembered_as_skipped():
    add_file("a/x", "b/x")
    with mode_of("shop/b", 0):
        assert "denied" in unpick("remember", "--common", "b", exit_code=2).stderr
        unpick("remember", "--skip", "b", exit_code=0)
        apply(exit_code=0)


def test_closed_folder_above_the_root_is_passed_over():
    for name, path, mode in [("x", ".", 0o300), ("y", os.path.abspath(".."), 0o000)]:
        add_file(f"a/{name}", f"b/{name}")
        with mode_of(path, mode):
            apply(exit_code=0)
    assert linked_names() == ["a/x", "a/y", "b/x", "b/y"]


def test_closed_folder_above_the_shop_does_not_hide_its_list():
    add_file("stock/bodice", "lear/act1/bodice")
    unpick("remember", "--common", "stock", exit_code=0)
    home = os.getcwd()
    with working_in("shop/lear"), mode_of(home, 0):
        ended = unpick("apply", root=".", exit_code=2)
    assert f"{home}/shop/.unpick-boundaries" in ended.stderr, ended
    assert linked_names() == [".unpick-boundaries", "lear/act1/bodice stock/bodice"]


@contextmanager
def obstacle_in(folder, kind):
    """Has a folder hold a lock, or a file of that name, and gives what a refusal has to say."""
    if kind == "lock":
        opened = os.open(folder, os.O_RDONLY)
        fcntl.flock(opened, fcntl.LOCK_EX)
        yield f"{folder} is locked"
        os.close(opened)
    else:
        Path(folder, kind).touch()
        yield f"{folder}/{kind}"
        Path(folder, kind).unlink()


def test_all_that_can_be_reached_above_the_root_stops_a_run():
    add_file("in/on/root/a/x", "in/on/root/b/x")
    above = [os.path.abspath(path) for path in ["shop/in/on", "shop/in", "shop", "."]]
    root = f"{above[0]}/root"
    places = [(root, "."), (f"{root}/a", ".."), (above[0], "root")]
    kinds = [".unpick-boundaries", ".unpick-journal", "lock"]
    for (near, far), mode, (start, spelling), kind in itertools.product(
        itertools.combinations(above, 2), [0o000, 0o600, 0o100], places, kinds
    ):
        with obstacle_in(near, kind) as message, working_in(start), mode_of(far, mode):
            commands = {
                ".unpick-boundaries": ["plan", "apply", "remember --show a"],
                ".unpick-journal": ["plan", "apply"],
                "lock": ["apply", "remember --show a", "forget a"],
            }
            for command in commands[kind]:
                ended = unpick(*command.split(), root=spelling, exit_code=2)
                assert ended.stdout == "" and message in ended.stderr.replace('"', ""), ended
        assert linked_names() == ["in/on/root/a/x in/on/root/b/x"]

    with working_in(root), mode_of(above[2], 0):
        unpick("apply", root=".", exit_code=0)
    assert linked_names() == ["in/on/root/a/x", "in/on/root/b/x"]


top = os.getcwd()
for title, test in list(globals().items()):
    if title.startswith("test_"):
        os.makedirs(f"{top}/{title}/home")
        os.chdir(f"{top}/{title}/home")
        test()
