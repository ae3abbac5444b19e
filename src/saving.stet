// All writing to the disk.
import file_trees { TreeWriter }
import system
import ./export { Export }
import ./items { File }
import ./policy { Policy }
import ./survey { is_cleared }

// The library's limits are for untrusted archives, so they're lifted here.
const options = system.TreeOptions {
  max_total_bytes: Size.largest(),
  max_entries: Size.largest(),
  max_name_bytes: Size.largest(),
  max_depth: Size.largest(),
  allow_control_chars: true,
  mode: 0o666,
  allow_executable: true,
}

// Creates the folder `out`, whole or not at all. It writes the very bytes that were checked, and
// doesn't read the project again, which may have changed since.
pub fn save(export: Export, out: Path) {
  file_trees.save_tree_with(out, options, tree => {
    for at in export.files {
      add_file(edit tree, export.survey.policy, export.survey.file(at))
    }
  })
}

fn add_file(edit tree: TreeWriter, policy: Policy, file: File) {
  proved require is_cleared(policy, file)
  claim before TreeWriter.add_file(_, path, _, _) { path == file.destination }
  claim before write(bytes, _) { bytes == file.contents.bytes }

  mode = if file.contents.is_executable { 0o777 } else { 0o666 }
  tree.add_file(file.destination, mode, add => write(file.contents.bytes, add))
}

// The bytes go through here so that a claim can name them.
fn write<E>(bytes: [u8], add: fn([u8]) fails E) { add(bytes) }
