# Keeps its files in memory, and saves them at unmount. The first byte of the device is a mode,
# which is 0 on a clean volume. Each other mode mistreats some changes, counted from 0.
import marshal, struct, sys
B, ROOM = 512, 8
MODES = {
    1: {0: "fail", 1: "fail"},
    2: {0: "fail"},                # The next append leaves a gap of zeros.
    3: {0: "fail", 1: "drop"},     # To drop is to report success and do nothing.
    4: {0: "fail", 1: "junk"},     # The gap gets another file's bytes.
    5: {3: "drop"},
    6: {3: "fail"},
    7: {2: "fail", 3: "drop"},
    8: {2: "drop", 3: "fail"},
    9: {4: "fail"},                # The next create replaces the file.
    10: {4: "fail", 5: "drop"},
    11: {1: "drop", 2: "drop", 3: "drop", 4: "drop", 5: "drop", "unmount": "fail"},
}
def get():
    head = sys.stdin.buffer.read(9)
    if len(head) < 9: sys.exit()
    tag, number, size = struct.unpack("<cII", head)
    return tag, number, sys.stdin.buffer.read(size)
def put(tag, number=0, payload=b""):
    sys.stdout.buffer.write(struct.pack("<cII", tag, number, len(payload)) + payload)
    sys.stdout.buffer.flush()
def read(block): put(b"r", block); return get()[2]
def write(block, data): put(b"w", block, data.ljust(B, b"\0")); get()
def save(files):
    data = marshal.dumps(files, 2)
    for i in range(ROOM): write(1 + i, data[i * B:i * B + B])
get()
count = 0
while True:
    tag, number, payload = get()
    path, _, data = payload.partition(b"\0")
    error, reply, how = 0, b"", None
    if tag in b"CWX": how, count = plan.get(count), count + 1
    if how in ("fail", "drop"): error = int(how == "fail")
    elif tag == b"F": write(0, b""); save({})
    elif tag == b"M":
        plan = MODES.get(read(0)[0], {})
        files = marshal.loads(b"".join(read(1 + i) for i in range(ROOM)))
    elif tag == b"U": save(files); error = int("unmount" in plan)
    elif tag == b"L": reply = b"".join(name[1:] + b"\0" for name in files)
    elif tag == b"C": files[path] = data
    elif path not in files: error = 2
    elif tag == b"W":
        padded = files[path] + (files[b"/KEEP"] if how == "junk" else bytes(number))
        files[path] = padded[:number] + data + files[path][number + len(data):]
    elif tag == b"X": del files[path]
    elif tag == b"S": reply = struct.pack("<Q", len(files[path]))
    elif tag == b"R": reply = files[path][:number]
    put(b"e", error) if error else put(b"k", 0, reply)
