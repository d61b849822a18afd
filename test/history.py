"""Draws histories in which files are removed or replaced under the processes that rely on them."""
import random

from harness import *


class History:
    """Draws what three processes do, one after another, and has them do it.

    `files` has a token for the file that's now at each path. `held` has the paths and tokens that each
    process relies on. A subclass gives SERVICES, MOST_STEPS, OLD (for `loss`) and `draw_step`.
    """

    def __init__(self, seed):
        self.draw, self.files, self.held = random.Random(seed), {}, {}
        for _ in range(3):
            held = set()
            steps = [self.draw_step(held) for _ in range(self.draw.randint(1, self.MOST_STEPS))]
            if os.geteuid() == 0 and self.draw.random() < 0.3:
                steps.append(lambda: os.chroot(tempfile.mkdtemp(dir=START)))
            self.held[start(*steps, lambda: os.chdir("/"))] = held

    def removal(self, path, way):
        """Returns a step that removes the path, with its folder or from beside another link if the way says so."""
        del self.files[path]
        if way == "keep a link":
            return lambda: (os.link(path, tempfile.mktemp(dir="..")), os.remove(path))
        if way == "remove the folder" and (folder := os.path.dirname(path)) not in ["", ".."]:
            self.files = {each: file for each, file in self.files.items() if not each.startswith(f"{folder}/")}
            return lambda: shutil.rmtree(folder)
        return remove(path)

    def losses(self):
        """Returns each path at which a process relies on some file, but not on one that's there now."""
        return {
            (path, pid)
            for pid, held in self.held.items()
            for path, _ in held
            if path in self.SERVICES and (path, self.files.get(path)) not in held
        }

    def expect_losses(self, case):
        """Surveys the processes and ends them. Expects a line for just the losses, and returns the verdicts."""
        verdicts = case.survey(*self.held)
        for pid in self.held:
            crash(pid)
        lines = re.findall(r".*replaced or removed.*\n", case.report)
        case.assertCountEqual(lines, [loss(path, pid, self.OLD) for path, pid in self.losses()])
        return verdicts
