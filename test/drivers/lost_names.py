# Each mode fails one operation, and some then leave a path out of the second listing.
from memory_driver import DAMAGED, Failure, MemoryDriver

MODES = {
    20: ("W1", None),
    21: ("W1", b"/LOG"),
    22: ("C1", None),     # So the write to NEW fails too.
    23: ("W2", b"/NEW"),
    24: ("U1", None),     # Nothing is saved.
    25: ("U1", b"/LOG"),
}


class Driver(MemoryDriver):
    def perform(self, *operation):
        self.failing_moment, self.lost_path = MODES.get(self.mode, (None, None))
        if self.moment() == self.failing_moment: raise Failure(DAMAGED)
        return super().perform(*operation)

    def listed_paths(self):
        return [path for path in self.files if path != self.lost_path or self.moment() != "L2"]


Driver().serve()
