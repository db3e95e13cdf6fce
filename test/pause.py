# Keeps its files in memory, and saves them at unmount. The first byte of the device is a mode,
# which is 0 on a clean volume. Each other mode suspends the process COMMAND at some moment.
import marshal, os, signal, struct, sys, time
B = 131072  # A block doesn't fit in a pipe.
ANSWER = 1  # While the command sends a block.
command = int(os.environ["COMMAND"])
def suspend(*processes, seconds=1.5):
    time.sleep(0.05)  # So that the command is waiting.
    for each in processes: os.kill(each, signal.SIGSTOP)
    time.sleep(seconds)
    for each in processes: os.kill(each, signal.SIGCONT)
    time.sleep(0.02)  # So that it wakes before anything comes.
def get():
    head = sys.stdin.buffer.read(9)
    if len(head) < 9: sys.exit()
    tag, number, size = struct.unpack("<cII", head)
    return tag, number, sys.stdin.buffer.read(size)
def put(tag, number=0, payload=b""):
    sys.stdout.buffer.write(struct.pack("<cII", tag, number, len(payload)) + payload)
    sys.stdout.buffer.flush()
def read(block): put(b"r", block); return get()[2]
def write(block, data): put(b"w", block, data.ljust(B, b"\0")); get()
def misbehave(mode):
    if mode == ANSWER: put(b"r", 2); suspend(command); get()
get()
mode = 0
while True:
    tag, number, payload = get()
    path, _, data = payload.partition(b"\0")
    reply = b""
    if tag == b"F": write(0, b""); write(1, marshal.dumps({}, 2))
    elif tag == b"M":
        if not mode: mode = read(0)[0]; misbehave(mode)
        files = marshal.loads(read(1))
    elif tag == b"U": write(1, marshal.dumps(files, 2))
    elif tag == b"L": reply = b"".join(name[1:] + b"\0" for name in files)
    elif tag == b"C": files[path] = data
    elif tag == b"W": files[path] = files[path][:number] + data + files[path][number + len(data):]
    elif tag == b"S": reply = struct.pack("<Q", len(files[path]))
    elif tag == b"R": reply = files[path][:number]
    put(b"k", 0, reply)
