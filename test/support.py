"""What the scripts share. It uses none of the program's code."""
import resource
import struct
import zlib
from collections import namedtuple
from contextlib import contextmanager

Step = namedtuple("Step", "action filter ticks left right")


def unpack(program):
    """Returns the number of regions and the steps, as legacy/timer.h lays them out."""
    magic, region_count, step_count = struct.unpack_from("<4sII", program)
    assert magic == b"DKT1" and len(program) == 16 + 14 * step_count
    assert program[-4:] == struct.pack("<I", zlib.crc32(program[:-4]))
    return region_count, [Step(*fields) for fields in struct.iter_unpack("<BBIII", program[12:-4])]


def processor_seconds():
    usage = resource.getrusage(resource.RUSAGE_CHILDREN)
    return usage.ru_utime + usage.ru_stime


@contextmanager
def under_a_second():
    """Expects the programs that the block runs to take less than a second of processor time."""
    start = processor_seconds()
    yield
    assert processor_seconds() - start < 1
