// The folder's tests are in tests/disk/. This lets them read it with no lock, audit or rewrite.
pub fn saved_books() -> Ledger { load("m") }
