#!/usr/bin/env python3
"""Tries each way of naming a socket with each thing that its owner may do after binding it."""
import itertools

from harness import *

# Each returns a name for a socket in that folder, for the process that calls it.
NAMINGS = {
    "absolute": lambda folder: f"{folder}/api",
    "through a link": lambda folder: os.symlink(folder, f"{folder}-link") or f"{folder}-link/api",
    "relative": lambda folder: os.chdir(folder) or "api",
    "relative, from beside it": lambda folder: os.chdir(tempfile.mkdtemp(dir=START)) or f"{os.path.relpath(folder)}/api",
    "through a descriptor": lambda folder: f"/proc/self/fd/{os.open(folder, os.O_PATH)}/api",
    "through /dev/fd": lambda folder: f"/dev/fd/{os.open(folder, os.O_PATH)}/api",
}
THROUGH_SELF = ["through a descriptor", "through /dev/fd"]
ABSOLUTE = ["absolute", "through a link"]

MOVES = {"stays": lambda: None, "leaves its folder": lambda: os.chdir("/")}
if os.geteuid() == 0:  # src/displaced_sockets.tests has this on a fake, for any user.
    MOVES["changes its root"] = lambda: (os.chroot(tempfile.mkdtemp(dir=START)), os.chdir("/"))


def serve(folder, naming="absolute", move="stays"):
    os.makedirs(folder, exist_ok=True)
    return start(lambda: bind(NAMINGS[naming](os.path.abspath(folder)))(), MOVES[move])


def can_be_followed(naming, move):
    """Whether the name still means to its owner what it did."""
    if naming in THROUGH_SELF:  # The descriptor's number may have been used again.
        return False
    return move == "stays" or (naming in ABSOLUTE and move == "leaves its folder")


def is_within(path, folder):
    return f"{path}/".startswith(f"{folder}/")


def ways_to_bind(path):
    """Yields each step that binds the path, by the name that it has from some working folder or root."""
    for folder in [".", "lab", "lab/tmp", "lab/tmp/w", "../out/w"]:
        name = os.path.relpath(path, folder)
        yield f"{name} from {folder}", lambda: (os.chdir(folder), bind(name)())
        if os.geteuid() == 0 and is_within(path, folder):
            for start_of_name in ["/", "/../", "../"]:
                rooted = start_of_name + name
                yield f"{rooted} under {folder}", lambda: (os.chroot(folder), os.chdir("/"), bind(rooted)())


SUCCESSORS = {"nothing": id, "a folder": os.mkdir, "a file": lambda path: write(path, "")}


class SocketNames(Case):
    def for_each_case(self, check):
        for naming, move in itertools.product(NAMINGS, MOVES):
            with self.subTest(naming=naming, move=move):
                self.setUp()
                check(naming, move)

    def test_a_socket_that_is_in_place_is_live_beside_its_namesake(self):
        def check(naming, move):
            pids = [serve("lab", naming, move), serve("pacs", naming, move)]
            self.assertEqual(self.survey(*pids), {"lab": "live", "pacs": "live"}, self.report)

        self.for_each_case(check)

    def test_a_socket_that_was_replaced_is_never_live_or_stale(self):
        def check(naming, move):
            first = serve("lab", naming, move)
            os.remove("lab/api")
            second = serve("lab")
            verdict = "inconsistent" if can_be_followed(naming, move) else "unknown"
            self.expect([first, second], verdict, f"replaced or removed under process {first}")
            if naming in ABSOLUTE:
                self.expect([second], "unknown", "under a process that wasn't inspected")
            self.expect([first, crash(second)], verdict, f"replaced or removed under process {first}")
            self.expect([crash(first)], "stale")

        self.for_each_case(check)

    def test_a_namesake_elsewhere_is_not_taken_for_the_folders_socket(self):
        def check(naming, move):
            pids = [serve("lab"), serve("../elsewhere", naming, move)]
            is_told_apart = can_be_followed(naming, move) or naming in ABSOLUTE
            self.expect(pids, "live" if is_told_apart else "unknown")

        self.for_each_case(check)

    @unittest.skipUnless("changes its root" in MOVES, "src/displaced_sockets.tests has this on a fake")
    def test_an_owner_whose_new_root_is_in_the_folder(self):
        os.mkdir("empty")
        first = start(bind(os.path.abspath("lab.sock")), lambda: os.chroot("empty"))
        self.expect([first], "live")
        os.remove("lab.sock")
        self.expect([first, start(bind("lab.sock"))], "unknown", f"replaced or removed under process {first}")

    def test_whichever_folder_is_removed_just_the_sockets_that_were_in_it_are_lost(self):
        paths, removals = ["lab/api", "lab/tmp/api", "../out/api"], ["lab", "lab/tmp", "lab/tmp/w", "../out/w"]
        for path, removed, successor in itertools.product(paths, removals, SUCCESSORS):
            for way, step in ways_to_bind(path):
                if re.match("/.*tmp/api under lab", way) and removed == "lab/tmp":
                    continue  # It looks just like a name that was bound under the old root (README.md).
                with self.subTest(way=way, removed=removed, successor=successor):
                    self.setUp()
                    for folder in ["lab/tmp/w", "../out/w"]:
                        os.makedirs(folder)
                    lab, namesake = start(step), serve("pacs")
                    shutil.rmtree(removed)
                    SUCCESSORS[successor](removed)
                    verdicts = self.survey(lab, namesake)
                    crash(lab), crash(namesake)

                    is_lost, expected = is_within(path, removed), {"pacs": "live"}
                    if not path.startswith("../"):
                        expected[os.path.dirname(path)] = "inconsistent" if is_lost else "live"
                    self.assertEqual(verdicts, expected, self.report)
                    losses = re.findall(r"(\S+): replaced or removed under process (\d+)", self.report)
                    self.assertEqual(losses, [(path, str(lab))] * is_lost)


main()
