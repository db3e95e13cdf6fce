# Each mode ends the driver at some moment, perhaps after an error. It halts by exiting with 1.
import sys
from memory_driver import DAMAGED, FULL, Failure, MemoryDriver, receive, send

MODES = {
    10: {"M1": "halt"},
    11: {"R1": "halt"},
    12: {"W1": "halt"},
    13: {"W1": "full", "U1": "halt"},
    14: {"W1": "damaged", "C1": "halt"},
    15: {"M2": "halt"},
    16: {"U2": "halt"},
    17: {"R1": "quit"},
    18: {"R1": "babble"},  # It breaks the protocol.
}


class Driver(MemoryDriver):
    def perform(self, *operation):
        how = MODES.get(self.mode, {}).get(self.moment())
        if how == "halt": sys.exit(1)
        if how == "quit": sys.exit(0)
        if how == "babble": send("?"); receive()
        if how == "full": raise Failure(FULL)
        if how == "damaged": raise Failure(DAMAGED)
        return super().perform(*operation)


Driver().serve()
