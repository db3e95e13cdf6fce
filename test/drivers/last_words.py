# Each mode ends the driver early, or stalls it. It halts by exiting with 1.
import os, sys, time
from memory_driver import MemoryDriver, header, send, send_bytes

LAST_WORDS = {  # What it sends at the first mount, before it halts.
    10: b"",
    11: b"bad crc\n",
    12: b"bad magic\n",
    13: b"error\n",
    14: b"k",
    15: header("k", 0, 100) + b"ab",
    16: header("w", 1, 512),
    17: header("s", 1),  # A whole message.
}
QUIT, LIE, STALL = 20, 21, 22  # To lie is to give wrong contents, and halt straight after.


class Driver(MemoryDriver):
    def mount(self):
        if self.mode in LAST_WORDS: send_bytes(LAST_WORDS[self.mode]); sys.exit(1)
        if self.mode == QUIT: sys.exit(0)
        if self.mode == STALL: time.sleep(30)
        super().mount()

    def perform(self, tag, *details):
        reply = super().perform(tag, *details)
        if tag == "R" and self.mode == LIE: send("k", 0, bytes(len(reply))); os._exit(1)
        return reply


Driver().serve()
