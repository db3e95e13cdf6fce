# Each mode mistreats some changes, which are counted from 0. To drop one is to report success and do
# nothing.
from memory_driver import CHANGES, DAMAGED, Failure, MemoryDriver

MODES = {
    1: {0: "fail", 1: "fail"},
    2: {0: "fail"},                # The next append leaves a gap of zeros.
    3: {0: "fail", 1: "drop"},
    4: {0: "fail", 1: "junk"},     # The gap gets another file's bytes.
    5: {3: "drop"},
    6: {3: "fail"},
    7: {2: "fail", 3: "drop"},
    8: {2: "drop", 3: "fail"},
    9: {4: "fail"},                # The next create replaces the file.
    10: {4: "fail", 5: "drop"},
    11: {1: "drop", 2: "drop", 3: "drop", 4: "drop", 5: "drop", "unmount": "fail"},
}


class Driver(MemoryDriver):
    room = 8

    def plan(self):
        return MODES.get(self.mode, {})

    def perform(self, tag, number, path, data):
        how = self.plan().get(self.change_count() - 1) if tag in CHANGES else None
        if how == "fail": raise Failure(DAMAGED)
        if how == "drop": return
        if how == "junk": self.files[path] = (self.files[path] + self.files[b"/KEEP"])[:number]
        return super().perform(tag, number, path, data)

    def unmount(self):
        super().unmount()
        if "unmount" in self.plan(): raise Failure(DAMAGED)


Driver().serve()
