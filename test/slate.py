# Keeps its files in memory, and saves them at unmount. Block 0 has a record that ends with its
# CRC, the number of blocks that the files may take (byte 300), and a note that it never reads.
import marshal, struct, sys, zlib
mode, B, ROOM = sys.argv[1], 512, 16
def get():
    head = sys.stdin.buffer.read(9)
    if len(head) < 9: sys.exit()
    tag, number, size = struct.unpack("<cII", head)
    return tag, number, sys.stdin.buffer.read(size)
def put(tag, number=0, payload=b""):
    sys.stdout.buffer.write(struct.pack("<cII", tag, number, len(payload)) + payload)
    sys.stdout.buffer.flush()
def read(block): put(b"r", block); return get()[2]
def write(block, data): put(b"w", block, data.ljust(B, b"\0")); get()
def sealed(data): return data + struct.pack("<I", zlib.crc32(data))
def load(): return marshal.loads(b"".join(read(1 + i) for i in range(ROOM)))
def save(files):
    data = marshal.dumps(files, 2)
    for i in range(ROOM): write(1 + i, data[i * B:i * B + B])
get()
while True:
    tag, number, payload = get()
    path, _, data = payload.partition(b"\0")
    error, reply = 0, b""
    if tag == b"F":
        head = sealed(b"\x08SLATEVOL").ljust(257, b"\0") + (b"\1" if mode == "busy" else b"")
        head = head.ljust(300, b"\0") + struct.pack("<I", ROOM)
        write(0, head.ljust(400, b"\0") + sealed(struct.pack("<I", 4)))
        save({})
    elif tag == b"M":
        head = read(0)
        if not head.startswith(sealed(head[:1 + head[0]])): error = 1
        elif head[0] != 8: sys.exit(1)  # It dies on a wrong length that it believes.
        else: files = load()
    elif tag == b"U":
        if struct.unpack_from("<I", head, 300)[0] >= ROOM: save(files)
        elif mode == "late": error = int(files == load())  # Only the last unmount says so.
        else:
            error = 1
            if mode == "spill": save({**load(), b"/BOOT.CFG": b"?"})
    elif tag == b"L": reply = b"".join(name[1:] + b"\0" for name in files)
    elif tag == b"C": files[path] = data
    elif path not in files: error = 2
    elif tag == b"W": files[path] = files[path][:number] + data + files[path][number + len(data):]
    elif tag == b"X": del files[path]
    elif tag == b"S": reply = struct.pack("<Q", len(files[path]))
    elif tag == b"R": reply = files[path][:number]
    put(b"e", error) if error else put(b"k", 0, reply)
