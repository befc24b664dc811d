// The most colors that one import may list. The server checks it, and the import box says it.
pub const max_entries = 200
