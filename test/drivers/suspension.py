# Each mode suspends the process COMMAND at some moment. A block has to be too large for a pipe.
import os, signal, time
from memory_driver import MemoryDriver, header, receive, send, send_bytes

ANSWER = 1   # While the command sends a block.
REQUEST = 2  # While it sends a long operation.
MESSAGE = 3  # While the driver sends a block.
SILENCE = 4  # While the driver works, and it's suspended too.
OFTEN = 5    # The same, in many short pauses.
HALT = 6     # The same, after it has closed its output, and before it exits with 7.
STALL = 20   # Before it stalls.

command = int(os.environ["COMMAND"])


def suspend(*processes, seconds=1.5, gap=0.05):
    time.sleep(gap)  # So that the command is waiting.
    for each in processes: os.kill(each, signal.SIGSTOP)
    time.sleep(seconds)
    for each in processes: os.kill(each, signal.SIGCONT)
    time.sleep(gap)  # So that it wakes before anything comes.


def suspend_both(seconds=1.5, count=1):
    driver = os.getpid()
    if os.fork(): return os.wait()
    time.sleep(0.05)
    for _ in range(count): suspend(driver, command, seconds=seconds, gap=0.002)
    os._exit(0)


class Driver(MemoryDriver):
    room = 1

    def mount(self):
        if self.moment() == "M1": self.misbehave(self.mode)
        super().mount()

    def misbehave(self, mode):
        if mode == ANSWER: send("r", 2); suspend(command); receive()
        if mode == MESSAGE:
            send_bytes(header("w", 2, self.block_size))
            if not os.fork(): suspend(command); os._exit(0)
            time.sleep(0.1)
            send_bytes(bytes(self.block_size))
            receive()
        if mode == SILENCE: suspend_both(); time.sleep(0.02)
        if mode == OFTEN: suspend_both(0.05, 40)
        if mode == HALT: os.close(1); suspend_both(); time.sleep(0.02); os._exit(7)
        if mode == STALL: suspend(command); time.sleep(60)

    def answer(self, *operation):
        super().answer(*operation)

        # The long write comes straight after the first read.
        if self.mode == REQUEST and self.moment() == "R1": suspend(command)


Driver().serve()
