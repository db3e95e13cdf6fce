# Keeps its files in memory, and saves them at unmount. The first byte of the device is a mode,
# which is 0 on a clean volume. Each other mode mistreats some operations. "M2" is the second mount.
# It halts by exiting with 1, and make then exits with 2.
import marshal, struct, sys
B, ROOM = 512, 4
MODES = {
    10: {"M1": "halt"},
    11: {"R1": "halt"},
    12: {"W1": "halt"},
    13: {"W1": "full", "U1": "halt"},
    14: {"W1": "damaged", "C1": "halt"},
    15: {"M2": "halt"},
    16: {"U2": "halt"},
    17: {"R1": "quit"},                     # It exits with 0, and so does make.
    18: {"R1": "babble"},                   # It breaks the protocol.
    20: {"W1": "damaged"},
    21: {"W1": "damaged", "L2": "hide"},    # The listing lacks LOG.
    22: {"C1": "damaged"},                  # So the write to NEW fails too.
    23: {"W2": "damaged", "L2": "hide new"},
    24: {"U1": "damaged"},                  # Nothing is saved.
    25: {"U1": "damaged", "L2": "hide"},
}
def get():
    head = sys.stdin.buffer.read(9)
    if len(head) < 9: sys.exit()
    tag, number, size = struct.unpack("<cII", head)
    return tag, number, sys.stdin.buffer.read(size)
def put(tag, number=0, payload=b""):
    sys.stdout.buffer.write(struct.pack("<cII", tag, number, len(payload)) + payload)
    sys.stdout.buffer.flush()
def read(block): put(b"r", block); return get()[2]
def write(block, data): put(b"w", block, data.ljust(B, b"\0")); get()
def save(files):
    data = marshal.dumps(files, 2)
    for i in range(ROOM): write(1 + i, data[i * B:i * B + B])
get()
seen, plan = [], {}
while True:
    tag, number, payload = get()
    path, _, data = payload.partition(b"\0")
    seen.append(tag)
    if tag == b"M": plan = MODES.get(read(0)[0], {})
    how = plan.get(tag.decode() + str(seen.count(tag)))
    error, reply = {"damaged": 1, "full": 3}.get(how, 0), b""
    if how == "halt": sys.exit(1)
    elif how == "quit": sys.exit(0)
    elif how == "babble": put(b"?"); get()
    elif error: pass
    elif tag == b"F": write(0, b""); save({})
    elif tag == b"M": files = marshal.loads(b"".join(read(1 + i) for i in range(ROOM)))
    elif tag == b"U": save(files)
    elif tag == b"L":
        hidden = {"hide": b"/LOG", "hide new": b"/NEW"}.get(how)
        reply = b"".join(name[1:] + b"\0" for name in files if name != hidden)
    elif tag == b"C": files[path] = data
    elif path not in files: error = 2
    elif tag == b"W": files[path] = files[path][:number] + data + files[path][number + len(data):]
    elif tag == b"X": del files[path]
    elif tag == b"S": reply = struct.pack("<Q", len(files[path]))
    elif tag == b"R": reply = files[path][:number]
    put(b"e", error) if error else put(b"k", 0, reply)
