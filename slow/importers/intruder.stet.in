// Each of these functions has to be refused.
import local/lineage { Batch, Hierarchy }
import local/lineage/ancestry
import local/lineage/entries
import local/lineage/memo

pub fn read_ancestry(tables: Hierarchy<Int, Int>) { _ = tables.ancestry }
pub fn read_entries(tables: Hierarchy<Int, Int>) { _ = tables.entries }
pub fn read_memo(tables: Hierarchy<Int, Int>) { _ = tables.memo }
pub fn read_steps(batch: Batch<Int, Int>) { _ = batch.steps }
pub fn make_ancestry() { _ = ancestry.Ancestry.new() }
pub fn make_entries() { _ = entries.Entries<Int, Int>.new() }
pub fn make_memo() { _ = memo.Memo<Int>.new() }
