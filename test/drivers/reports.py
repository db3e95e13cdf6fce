# Block 0 has fields of several kinds. The driver heeds only the first, which is its mode.
import sys
from memory_driver import MISSING, Failure, MemoryDriver, send, send_bytes

FIELDS = b"\0\0\x2a\x05\3\0\0\5VOL\0\0\0\0\0\4DATA\x1a"
STRAY, SPIN, DENY, MUTTER = 1, 2, 3, 5


class Driver(MemoryDriver):
    room = 1

    def format(self):
        super().format(FIELDS)

    def mount(self):
        super().mount()
        if self.mode == STRAY: self.read_block(8)
        if self.mode == MUTTER: send_bytes(b"bad crc\n"); sys.exit(1)
        while self.mode == SPIN: send("s", 7)

    def perform(self, tag, *details):
        if self.mode == DENY and tag in "SR": raise Failure(MISSING)
        return super().perform(tag, *details)


Driver().serve()
