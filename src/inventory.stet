// What a survey found on disk. Everything after the survey works from this, and opens nothing.
import system { FsError }
import ./document_index { DocumentIndex }
import ./images { Image }
import ./page_index { PageIndex }
import ./stamps { Stamp }

// Identifies a file, whichever of its hard links it was found by.
pub data FileId { device: Int, inode: Int }

pub type Content =
  | folder
  | image(Image, FileId)
  | unchecked_image  // named as a format that can't be checked, so it wasn't opened
  | page_index(PageIndex)
  | document_index(DocumentIndex)
  | other_file
  | link
  | special  // a pipe, a socket or a device
  | unreadable(FsError)

// `path` is relative to the delivery, as in VOL001/IMAGES/ACME000001.tif.
pub data Entry { path: Text, content: Content }

// Returns "" for a path at the top of the delivery.
pub fn parent(path: Str) -> Str { path[..path.find_last('/') else 0] }

pub fn file_name(path: Str) -> Str { path.cut_last('/').1 else path }

// Returns it in lower case, or "" if there's none.
pub fn extension(path: Str) -> Text { (file_name(path).cut_last('.').1 else "").lower_ascii() }

pub fn stamp_in_name(path: Str) -> Stamp? {
  (stem, some(_)) = file_name(path).cut_last('.') else return none
  stamps.parse(stem)
}

const image_extensions: List<Text> = ["tif", "tiff", "jpg", "jpeg", "png", "pdf"]
const unchecked_extensions: List<Text> = ["gif", "bmp", "jp2"]

pub fn has_image_name(path: Str) -> Bool { image_extensions.has(extension(path)) }
pub fn has_unchecked_image_name(path: Str) -> Bool { unchecked_extensions.has(extension(path)) }

// We hold a file even if we can't read it, and then its name is all there is to go by.
pub fn Entry.is_image(self) -> Bool {
  @content is :image(..) | :unchecked_image
    or (@content is :unreadable(_) and has_image_name(@path))
}

pub spec fn Entry.is_whole_image(self) -> Bool { @content is :image(:sound | :several_pages(_), _) }

// Returns none if the file may have any number. One that's no image at all takes up one page.
pub fn Entry.pages(self) -> Size? {
  match @content {
    :image(:several_pages(count), _) => count
    :image(:uncountable | :unchecked_pages, _) | :unreadable(_) => none
    else => 1
  }
}

// The survey doesn't open a file with another kind of name, so it can't rule that one out.
pub spec fn Entry.may_be_image(self) -> Bool {
  @content is :image(..) | :unchecked_image | :unreadable(_) | :other_file
}

// Native files and extracted text are named for their pages too, but aren't pages or indexes.
pub fn is_companion(path: Str) -> Bool {
  parent(path).split('/').any(folder => {
    ["native", "natives", "text"].any(name => folder.equals_no_case_ascii(name))
  })
}

// Returns the folder directly in the delivery that holds the path, or "" if there's none.
pub fn top_folder(path: Str) -> Str { path[..path.find('/') else 0] }
