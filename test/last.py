# Keeps its files in memory, and saves them at unmount. The first byte of the device is a mode,
# which is 0 on a clean volume. It halts by exiting with 1, and make then exits with 2.
import marshal, os, struct, sys, time
B, ROOM = 512, 4
def head(tag, number, size): return struct.pack("<cII", tag, number, size)
LAST_WORDS = {                          # What it sends at the first mount, before it halts.
    10: b"",
    11: b"bad crc\n",
    12: b"bad magic\n",
    13: b"error\n",
    14: b"k",
    15: head(b"k", 0, 100) + b"ab",
    16: head(b"w", 1, B),
    17: head(b"s", 1, 0),               # A whole message.
}
QUIT, LIE, STALL = 20, 21, 22           # To lie is to give wrong contents, and halt straight after.
KEPT = {30: 0, 31: 1, 32: 46, 33: 47}   # It drops every change after this many, without a word.
def get():
    start = sys.stdin.buffer.read(9)
    if len(start) < 9: sys.exit()
    tag, number, size = struct.unpack("<cII", start)
    return tag, number, sys.stdin.buffer.read(size)
def send(data): sys.stdout.buffer.write(data); sys.stdout.buffer.flush()
def put(tag, number=0, payload=b""): send(head(tag, number, len(payload)) + payload)
def read(block): put(b"r", block); return get()[2]
def write(block, data): put(b"w", block, data.ljust(B, b"\0")); get()
def save(files):
    data = marshal.dumps(files, 2)
    for i in range(ROOM): write(1 + i, data[i * B:i * B + B])
get()
mode = changes = 0
while True:
    tag, number, payload = get()
    path, _, data = payload.partition(b"\0")
    error, reply = 0, b""
    changes += tag in b"CWX"
    if tag == b"F": write(0, b""); save({})
    elif tag == b"M":
        mode = read(0)[0]
        if mode in LAST_WORDS: send(LAST_WORDS[mode]); sys.exit(1)
        if mode == QUIT: sys.exit(0)
        if mode == STALL: time.sleep(30)
        files = marshal.loads(b"".join(read(1 + i) for i in range(ROOM)))
    elif tag == b"U": save(files)
    elif tag == b"L": reply = b"".join(name[1:] + b"\0" for name in files)
    elif tag in b"CWX" and changes > KEPT.get(mode, changes): pass
    elif tag == b"C": files[path] = data
    elif path not in files: error = 2
    elif tag == b"W": files[path] = files[path][:number] + data + files[path][number + len(data):]
    elif tag == b"X": del files[path]
    elif tag == b"S": reply = struct.pack("<Q", len(files[path]))
    elif tag == b"R" and mode == LIE: put(b"k", 0, bytes(len(files[path]))); os._exit(1)
    elif tag == b"R": reply = files[path][:number]
    put(b"e", error) if error else put(b"k", 0, reply)
