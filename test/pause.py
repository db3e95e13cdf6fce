# Keeps its files in memory, and saves them at unmount. The first byte of the device is a mode,
# which is 0 on a clean volume. Each other mode suspends the process COMMAND at some moment.
import marshal, os, signal, struct, sys, time
B = 131072  # A block doesn't fit in a pipe.
ANSWER = 1   # While the command sends a block.
REQUEST = 2  # While it sends a long operation.
MESSAGE = 3  # While the driver sends a block.
SILENCE = 4  # While the driver works, and it's suspended too.
OFTEN = 5    # The same, in many short pauses.
HALT = 6     # The same, after it has closed its output, and before it exits with 7.
STALL = 20   # Before it stalls.
command = int(os.environ["COMMAND"])
def suspend(*processes, seconds=1.5, gap=0.05):
    time.sleep(gap)  # So that the command is waiting.
    for each in processes: os.kill(each, signal.SIGSTOP)
    time.sleep(seconds)
    for each in processes: os.kill(each, signal.SIGCONT)
    time.sleep(gap)  # So that it wakes before anything comes.
def get():
    head = sys.stdin.buffer.read(9)
    if len(head) < 9: sys.exit()
    tag, number, size = struct.unpack("<cII", head)
    return tag, number, sys.stdin.buffer.read(size)
def put(tag, number=0, payload=b""):
    sys.stdout.buffer.write(struct.pack("<cII", tag, number, len(payload)) + payload)
    sys.stdout.buffer.flush()
def read(block): put(b"r", block); return get()[2]
def write(block, data): put(b"w", block, data.ljust(B, b"\0")); get()
def suspend_both(seconds=1.5, count=1):
    driver = os.getpid()
    if os.fork(): return os.wait()
    time.sleep(0.05)
    for _ in range(count): suspend(driver, command, seconds=seconds, gap=0.002)
    os._exit(0)
def misbehave(mode):
    if mode == ANSWER: put(b"r", 2); suspend(command); get()
    if mode == MESSAGE:
        os.write(1, struct.pack("<cII", b"w", 2, B))
        if not os.fork(): suspend(command); os._exit(0)
        time.sleep(0.1)
        sys.stdout.buffer.write(bytes(B)); sys.stdout.buffer.flush(); get()
    if mode == SILENCE: suspend_both(); time.sleep(0.02)
    if mode == OFTEN: suspend_both(0.05, 40)
    if mode == HALT: os.close(1); suspend_both(); time.sleep(0.02); os._exit(7)
    if mode == STALL: suspend(command); time.sleep(60)
get()
mode = 0
while True:
    tag, number, payload = get()
    path, _, data = payload.partition(b"\0")
    reply = b""
    if tag == b"F": write(0, b""); write(1, marshal.dumps({}, 2))
    elif tag == b"M":
        if not mode: mode = read(0)[0]; misbehave(mode)
        files = marshal.loads(read(1))
    elif tag == b"U": write(1, marshal.dumps(files, 2))
    elif tag == b"L": reply = b"".join(name[1:] + b"\0" for name in files)
    elif tag == b"C": files[path] = data
    elif tag == b"W": files[path] = files[path][:number] + data + files[path][number + len(data):]
    elif tag == b"S": reply = struct.pack("<Q", len(files[path]))
    elif tag == b"R": reply = files[path][:number]
    put(b"k", 0, reply)
    if mode == REQUEST and tag == b"R" and len(reply) < B // 2: suspend(command)
