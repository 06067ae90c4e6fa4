// The old C module in legacy/, which packs and reads timer programs. old_timer.c answers the port.

import glue
import ./steps { Program }

pub port OldTimer {
  pack(program: Program) readonly -> List<u8> fails glue.LibraryError
  read(bytes: [u8]) readonly -> Program fails glue.LibraryError
}
