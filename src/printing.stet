// Printing lines that may hold a disk's name. An argument's bytes that aren't UTF-8 are held as
// escapes, even in the catalog, and have to be turned back.
import system

pub fn print_line(line: Str) { Stdout.write(system.raw_name_bytes("{line}\n")) }

// The log would quote, escape or shorten a name.
pub fn print_error_line(line: Str) { _ = Stderr.write(system.raw_name_bytes("{line}\n")) }
