// The bytes of a file that may have holes.
import ./log { Offset }

pub const page_size = 4096

// A page that isn't in `pages` is a hole. Copies of a file share the pages that neither changes.
//
// As on a disk, the size is kept apart from the data. A write doesn't change it, and bytes past it
// stay out of sight until it grows.
pub type Contents { pub readonly size: Offset = 0, pages: Map<Int, Frozen<List<u8>>> = Map() }

pub fn Contents.new() -> Contents { Contents {} }

pub fn Contents.write(edit self, offset: Offset, bytes: [u8]) {
  var done = 0
  while done < bytes.size {
    at = offset + done
    start = at % page_size
    count = min(page_size - start, bytes.size - done)
    edit page = @pages.get_or_insert_by(at / page_size, () => blank_page())
    page.edit_value(held => held[start..start + count].copy_from(bytes[done..done + count]))
    done += count
  }
}

fn blank_page() -> Frozen<List<u8>> { Frozen.of(List.filled(page_size, u8(0))) }

// What's cut off is gone, and reads as zeros if the file grows again.
pub fn Contents.resize(edit self, size: Offset) {
  if size < @size {
    @pages.retain((number, _) => number * page_size < size)
    if edit @pages.get(size / page_size) is some(last) {
      last.edit_value(held => held[size % page_size..].fill(0))
    }
  }

  @size = size
}

// Returns where each page that isn't a hole starts, in order.
pub fn Contents.page_offsets(self) -> List<Int> {
  @pages.map((number, _) => number * page_size).filter(offset => offset < @size).sorted()
}

// Takes one of `page_offsets`.
pub fn Contents.page_at(self, offset: Int) -> [u8] {
  page = @pages.get(offset / page_size) else panic("the offset isn't in a hole")
  page.value[..min(page_size, @size - offset)]
}
