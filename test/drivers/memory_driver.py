# A driver that keeps its files in memory, and saves them at unmount. It does everything right. The
# other drivers in Python change parts of it, and most misbehave as their mode says. That's the first
# byte of the device, which is 0 on a clean volume.
import marshal, struct, sys

DAMAGED, MISSING, FULL = 1, 2, 3
CHANGES = "CWX"


class Failure(Exception):
    """Makes the operation reply with this error."""


def header(tag, number=0, size=0):
    return struct.pack("<cII", tag.encode(), number, size)


def send_bytes(data):
    sys.stdout.buffer.write(data)
    sys.stdout.buffer.flush()


def send(tag, number=0, payload=b""):
    send_bytes(header(tag, number, len(payload)) + payload)


def receive():
    start = sys.stdin.buffer.read(9)
    if len(start) < 9: sys.exit()
    tag, number, size = struct.unpack("<cII", start)
    return tag.decode(), number, sys.stdin.buffer.read(size)


class MemoryDriver:
    room = 4  # The files are saved in this many blocks, from block 1.
    mode = 0
    asked = ""  # The tags of the operations so far, with the current one.

    def serve(self):
        self.block_size, = struct.unpack("<I", receive()[2])
        while True:
            tag, number, payload = receive()
            self.asked += tag
            if tag == "M":
                self.first_block = self.read_block(0)
                self.mode = self.first_block[0]
            path, _, data = payload.partition(b"\0")
            self.answer(tag, number, path, data)

    def moment(self):
        """Names the current operation. "M2" is the second mount."""
        tag = self.asked[-1]
        return f"{tag}{self.asked.count(tag)}"

    def change_count(self):
        return sum(self.asked.count(tag) for tag in CHANGES)

    def answer(self, tag, number, path, data):
        try:
            send("k", 0, self.perform(tag, number, path, data) or b"")
        except Failure as failure:
            send("e", failure.args[0])

    def perform(self, tag, number, path, data):
        """Returns the reply's payload, if it has one."""
        if tag == "F": self.format()
        elif tag == "M": self.mount()
        elif tag == "U": self.unmount()
        elif tag == "L": return b"".join(name[1:] + b"\0" for name in self.listed_paths())
        elif tag == "C": self.files[path] = data
        elif path not in self.files: raise Failure(MISSING)
        elif tag == "W": self.write(path, number, data)
        elif tag == "X": del self.files[path]
        elif tag == "S": return struct.pack("<Q", len(self.files[path]))
        elif tag == "R": return self.files[path][:number]

    def format(self, first_block=b""):
        self.write_block(0, first_block)
        self.save({})

    def mount(self):
        self.files = self.load()

    def unmount(self):
        self.save(self.files)

    def listed_paths(self):
        return list(self.files)

    def write(self, path, at, data):
        old = self.files[path]
        self.files[path] = old[:at].ljust(at, b"\0") + data + old[at + len(data):]

    def load(self):
        return marshal.loads(b"".join(self.read_block(1 + i) for i in range(self.room)))

    def save(self, files):
        data, size = marshal.dumps(files, 2), self.block_size
        for i in range(self.room): self.write_block(1 + i, data[i * size:(i + 1) * size])

    def read_block(self, number):
        send("r", number)
        return receive()[2]

    def write_block(self, number, data):
        send("w", number, data.ljust(self.block_size, b"\0"))
        receive()


if __name__ == "__main__": MemoryDriver().serve()
