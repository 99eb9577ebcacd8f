// Steers Postgres's planner where it would guess badly. Nothing here changes which rows are read.
import sql
import server/db { Tx }

pub type Likely<T> {}

// Means the same as `test`, but Postgres expects most rows to pass it. Most do pass a test of their
// dates, but it would guess that one in nine will, and then read every interruption to list a page.
// T is a type of the caller's own, which says which statements `stet test` tries the test in.
pub fn likely<T: sql.Named>(test: sql.Fragment<T>) -> sql.Fragment<Likely<T>> {
  "nullif({test}, false) is not null"
}

// Shows that `join_by_hashing` has been called.
pub check Hashing {}

// Has the rest of the transaction join by hashing, which reads each table once, whatever was
// expected. Postgres takes a town or a day that's newer than its statistics for one row, and might
// otherwise compare each of one table's rows with each of another's.
//
// A filter by line leaves one join nothing to hash. That's harmless, but Postgres then prices the
// plan so high that it would spend seconds compiling it, so this turns that off too.
pub fn join_by_hashing(edit tx: Tx) -> Hashing {
  _ = tx.all<Text>("""
    select set_config(name, 'off', true)
    from unnest(array['enable_nestloop', 'enable_mergejoin', 'jit']) name
    """)
  Hashing {}
}

// Goes after `=`, in place of `key`. With the plain value, a join on that column would have nothing
// left to hash.
pub fn Hashing.hashable(self, key: Text) -> sql.Fragment<Hashing> { "any(array[{key}::text])" }
