// How hard an update tries to read or rename a file in the signs' folder.

// One passing disk error shouldn't cost a sign its safe table or its notice. There's no pause
// between attempts, since other signs may still be waiting to be closed.
pub const attempts = 3

// A table with a window in every other minute has 17 kB. Reading a far larger file could use up the
// memory, and end the run with unsafe tables still up.
pub const max_file_bytes = 64 * 1024
