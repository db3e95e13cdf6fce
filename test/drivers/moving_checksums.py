# Block 0 starts with a record that ends with its CRC, and has a note at byte 400 that's never read.
# With the argument `busy`, byte 257 isn't blank.
import struct, sys, zlib
from memory_driver import DAMAGED, Failure, MemoryDriver


def sealed(data):
    return data + struct.pack("<I", zlib.crc32(data))


class Driver(MemoryDriver):
    room = 16

    def format(self):
        start = sealed(b"\x08SLATEVOL").ljust(257, b"\0") + (b"\1" if "busy" in sys.argv else b"")
        super().format(start.ljust(400, b"\0") + sealed(struct.pack("<I", 4)))

    def mount(self):
        length = self.first_block[0]
        if not self.first_block.startswith(sealed(self.first_block[:1 + length])):
            raise Failure(DAMAGED)
        if length != 8: sys.exit(1)  # It dies on a wrong length that it believes.
        super().mount()


Driver().serve()
