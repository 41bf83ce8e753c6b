// Takes stock of a delivery. It opens only what it finds by listing the delivery's folders, and
// has listed them all before any index is read, so an index can't steer it.
import cores
import file_trees
import io
import system { FileKind }
import ./document_index
import ./formats
import ./inventory { Content, Entry, FileId }
import ./page_index

// Enough work to be worth handing to another core.
const files_per_batch = 64

data Listed { path: Text, kind: FileKind }

// Returns the entries in order of path. Fails only if the delivery itself can't be listed.
pub fn take_stock(delivery_path: Path) -> List<Entry> {
  // Each file is reached through the delivery's handle, which follows no link and can't be left.
  claim io.Folder.open_to_read.calls.size <= 1
  claim never uses files except [
    io.Folder.open_to_read,
    file_trees.walk_in,
    io.Folder.open,
    io.File.stat,
    io.File.read_exact,
  ]

  // What's to be opened is settled before any file is looked into.
  claim before file_trees.walk_in(_, _) { not examine called }

  delivery = io.Folder.open_to_read(delivery_path)
  var listed = List<Listed>(), entries = List<Entry>()
  file_trees.walk_in(delivery, found => {
    path = system.decode_file_name(found.relative_path)
    match found.event {
      :found(kind) => listed.push(Listed { path, kind })
      :failed(reason) => entries.push(Entry { path, content: :unreadable(reason) })
      :leaving(..) => {}
    }

    :enter
  })

  batches = cores.map(listed.chunks(files_per_batch).list(), batch => batch.map(item => {
    content = examine(delivery, item) catch e { Content.unreadable(e.reason) }
    Entry { path: item.path, content }
  }))

  for batch in take batches { entries.append(batch) }

  // A folder may be found and then fail. Its failure was added first, so that's what is kept.
  entries.sort_by(entry => entry.path[..])
  entries.dedup_by(entry => entry.path[..])
  entries
}

fn examine(delivery: io.Folder, item: Listed) -> Content {
  match item.kind {
    :folder => :folder
    :link => :link
    :pipe | :socket | :char_device | :block_device => :special
    :file | :unknown => examine_file(delivery, item.path)
  }
}

fn examine_file(delivery: io.Folder, path: Str) -> Content {
  // Whatever an index says, looking into it opens no other file.
  claim before io.Folder.open(_, opened) { opened == path }

  // A Mac leaves one of these beside each file that it copies to a foreign disk.
  if inventory.file_name(path).starts_with("._") { return :other_file }

  if inventory.has_image_name(path) { return examine_image(delivery.open(path)) }
  if inventory.has_unchecked_image_name(path) { return :unchecked_image }
  if inventory.is_companion(path) { return :other_file }
  match inventory.extension(path) {
    "opt" => examine_page_index(delivery.open(path))
    "dat" => examine_document_index(delivery.open(path))
    else => :other_file
  }
}

fn examine_image(file: io.File) -> Content {
  stat = file.stat()
  image = formats.inspect(stat.size, (at, count) => file.read_exact(at, count))
  :image(image, FileId { device: stat.device, inode: stat.inode })
}

fn examine_page_index(file: io.File) -> Content {
  stat = file.stat()
  :page_index(page_index.read_from(stat.size, (at, count) => read_unchanged(file, stat, at, count)))
}

fn examine_document_index(file: io.File) -> Content {
  stat = file.stat()
  :document_index(
    document_index.read_from(stat.size, (at, count) => read_unchanged(file, stat, at, count))
  )
}

// Fails if the file is no longer as `stat` says, so that an index is never a mix of old and new.
fn read_unchanged(file: io.File, stat: io.Stat, at: Int, count: Int) -> List<u8> {
  if file.read_exact(at, count) is some(bytes) and file.stat() == stat { return bytes }
  fail file.error(:changed)
}
