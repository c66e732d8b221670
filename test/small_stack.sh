#!/bin/sh
# Checks what README.md says of a host's thread with 128 KiB of stack: the limit on nesting that it
# advises fits, and running out loses the engine.
set -e
if ! command -v python3 > /dev/null; then
  echo "it needs python3" > "$SKIP_FILE"
  exit 0
fi

folder=tmp/small_stack
rm -rf $folder
mkdir -p $folder

cat > $folder/cells.stet <<END
import ../../incremental { Engine, Reader }

pub type Sheet { engine: Engine<Int, Int, Text> }

// A cell's input names the cell that it reads.
// allow(may-not-terminate): there are only so many cells, and the engine stops a cycle.
fn evaluate(edit reader: Reader<Int, Int, Text>, cell: Int) -> Int {
  if reader.input(cell) is some(other) { reader.query(other) + 1 } else { 0 }
}

export fn Sheet.new(max_nesting: Int) -> Sheet { Sheet { engine: Engine.new(max_nesting) } }

export fn Sheet.link(edit self, cell: Int, other: Int) { @engine.set_input(cell, other) }

export fn Sheet.value(edit self, cell: Int) -> Int? {
  @engine.query(cell, evaluate) catch _ { none }
}
END
stet build $folder/cells.stet --lib python -o $folder
python3 -m zipfile -e $folder/*.whl $folder

PYTHONPATH=$folder python3 - <<END
import threading
from concurrent.futures import ThreadPoolExecutor
from stet_cells import HandleClosed, Sheet, TooDeep

LAST = 20_000


def chain(max_nesting):
    sheet = Sheet(max_nesting)
    for cell in range(1, LAST + 1):
        sheet.link(cell, cell - 1)
    return sheet


threading.stack_size(128 * 1024)
with ThreadPoolExecutor(1) as thread:
    sheet = chain(max_nesting=50)
    assert thread.submit(sheet.value, LAST).result() == LAST
    sheet.link(0, LAST)
    assert thread.submit(sheet.value, LAST).result() is None
    sheet.link(0, -1)
    assert thread.submit(sheet.value, LAST).result() == LAST + 1

    sheet = chain(max_nesting=500)
    assert isinstance(thread.submit(sheet.value, LAST).exception(), TooDeep)
    assert isinstance(thread.submit(sheet.value, 0).exception(), HandleClosed)
END
