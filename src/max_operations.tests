// Each command makes fewer file operations than this in any scene. A test that stops a command at
// each operation fails if it makes more, and then its number here has to be raised.
pub const init = 60
pub const import_disk = 130
pub const delete = 45
pub const reading = 60  // This is for an export, a salvage or a verify.
pub const reclaim = 190
pub const merging_reclaim = 360  // A reclaim sweeps twice if it finds a spare copy.
pub const repair = 360
