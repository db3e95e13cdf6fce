# Each mode drops every change after some number of them, without a word.
from memory_driver import CHANGES, MemoryDriver

KEPT = {30: 0, 31: 1, 32: 46, 33: 47}


class Driver(MemoryDriver):
    def perform(self, tag, *details):
        if tag in CHANGES and self.mode in KEPT and self.change_count() > KEPT[self.mode]: return
        return super().perform(tag, *details)


Driver().serve()
