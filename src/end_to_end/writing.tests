// Writes the delivery, which is the folder called box. Volumes made by hand are of the series AB.
import server/scenarios { main_host, write_file }
import ../deliveries { Delivery }
import ../samples { tiff }

// How a document's pages are sent. Only the row of `one_file` has a page count.
pub type Packing = image_for_each_page | image_for_first_page | one_file(List<u8>)

pub data Document { first: Int, last: Int, packing: Packing }

pub fn as_images(first: Int, last: Int) -> Document {
  Document { first, last, packing: :image_for_each_page }
}

pub fn as_first_image(first: Int, last: Int) -> Document {
  Document { first, last, packing: :image_for_first_page }
}

pub fn as_file(first: Int, last: Int, bytes: [u8]) -> Document {
  Document { first, last, packing: :one_file(bytes) }
}

// Each page is a document of its own.
pub fn single_pages(pages: [Int]) -> List<Document> {
  pages.map(page => as_file(page, page, tiff()))
}

pub fn stamp(page: Int) -> Text { "AB{page.zero_pad(3)}" }

// Writes the documents' files, and two indexes that agree with them. No document has a family.
pub fn write_volume(volume: Str, documents: [Document]) {
  var rows = List<Text>()
  for document in documents {
    (bytes, count) = match document.packing {
      :one_file(whole) => (copy whole, "{document.last - document.first + 1}")
      :image_for_each_page | :image_for_first_page => (tiff(), "")
    }

    last = if document.packing is :image_for_each_page { document.last } else { document.first }
    for page in document.first..=last {
      name = "{stamp(page)}.{if bytes.starts_with("%PDF") { "pdf" } else { "tif" }}"
      starts = if page == document.first { "Y" } else { "" }
      write_file("box/{volume}/IMAGES/{name}", bytes)
      rows.push("{stamp(page)},{volume},IMAGES\\{name},{starts},,,{count}\r\n")
    }
  }

  write_page_index(volume, rows.join(""))
  write_records(volume, documents.map(sent => "{stamp(sent.first)},{stamp(sent.last)},,"))
}

// This and the next two overwrite the index from `write_volume`, if there is one.
pub fn write_page_index(volume: Str, text: Str) {
  write_file("box/{volume}/DATA/{volume}.opt", text)
}

pub fn write_document_index(volume: Str, text: Str) {
  write_file("box/{volume}/DATA/{volume}.dat", text)
}

// Each record has the ends of its document, and then those of its family.
pub fn write_records(volume: Str, records: [Text]) {
  write_document_index(volume, "BEGBATES,ENDBATES,BEGATTACH,ENDATTACH\n{records.join("\n")}\n")
}

// Writes a generated delivery.
pub fn write_delivery(delivery: Delivery) {
  for (path, bytes) in delivery.contents() { write_file("box/{path}", bytes) }
  denied = delivery.files.filter((_, state) => state == :denied)
  main_host().edit_disk(disk => { disk.denied = denied.map((place, _) => "box/{place.path()}") })
}
