// The tests are in tests/, where they see the package as its users do. But no public call shows
// what a free block holds, so the tests of secrets need this one look inside.

// Returns all of the pool's memory but its zeros.
pub fn remains(pool: Pool) -> Text { pool.blocks.bytes.filter(byte => byte != 0).utf8_lossy() }
