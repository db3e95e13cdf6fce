# Byte 300 has the number of blocks that the files may take. If that's too few, an unmount saves none
# of the changes. The argument says what else it does then.
import struct, sys
from memory_driver import DAMAGED, Failure, MemoryDriver

manner = sys.argv[1]


class Driver(MemoryDriver):
    room = 16

    def format(self):
        super().format(bytes(300) + struct.pack("<I", self.room))

    def unmount(self):
        if struct.unpack_from("<I", self.first_block, 300)[0] >= self.room: return super().unmount()
        if manner == "late" and self.moment() == "U1": return
        if manner == "spill": self.save({**self.load(), b"/BOOT.CFG": b"?"})
        raise Failure(DAMAGED)


Driver().serve()
