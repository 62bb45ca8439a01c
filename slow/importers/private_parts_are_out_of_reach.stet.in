// An importer mustn't reach inside a hierarchy or a batch. So each import from private/ has to be
// refused, and so does each function.
import local/lineage { Batch, Hierarchy }
import local/lineage/private/ancestry
import local/lineage/private/entries
import local/lineage/private/memo

pub fn read_ancestry(tables: Hierarchy<Int, Int>) { _ = tables.ancestry }
pub fn read_entries(tables: Hierarchy<Int, Int>) { _ = tables.entries }
pub fn read_memo(tables: Hierarchy<Int, Int>) { _ = tables.memo }
pub fn read_steps(batch: Batch<Int, Int>) { _ = batch.steps }
