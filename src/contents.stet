// The bytes of a file that may have holes.
import ./log { Offset }

pub const page_size = 4096

// A page that isn't in `pages` is a hole. Copies of a file share the pages that neither changes.
//
// As on a disk, the size is kept apart from the data. A write doesn't change it, and bytes past it
// stay out of sight until it grows.
pub type Contents { pub readonly size: Offset = 0, pages: Map<Int, Frozen<List<u8>>> = Map() }

pub fn Contents.new() -> Contents { Contents {} }

// The byte at a position, which may be past the size.
pub spec fn Contents.byte_at(self, position: Int) -> u8 {
  page = @pages.get(position / page_size) else return 0
  page.value.get(position % page_size) else 0
}

pub fn Contents.write(edit self, offset: Offset, bytes: [u8]) {
  claim @size == old @size
  claim every position: Offset {
    @byte_at(position) == (bytes.get(position - offset) else (old self).byte_at(position))
  }

  var done = 0
  while done < bytes.size {
    invariant every position: Offset {
      @byte_at(position)
        == if offset <= position < offset + done {
          bytes[position - offset]
        } else {
          (old self).byte_at(position)
        }
    }

    at = offset + done
    start = at % page_size
    count = min(page_size - start, bytes.size - done)
    edit page = @pages.get_or_insert_by(at / page_size, () => blank_page())
    page.edit_value(held => held[start..start + count].copy_from(bytes[done..done + count]))
    done += count
  }
}

fn blank_page() -> Frozen<List<u8>> { Frozen.of(List.filled(page_size, u8(0))) }

// What's cut off is gone, and reads as zeros if the file grows again.
pub fn Contents.resize(edit self, size: Offset) {
  claim @size == size
  claim every position: Offset {
    @byte_at(position)
      == if size < old @size and position >= size { 0 } else { (old self).byte_at(position) }
  }

  if size < @size {
    @pages.retain((number, _) => number * page_size < size)
    if edit @pages.get(size / page_size) is some(last) {
      last.edit_value(held => held[size % page_size..].fill(0))
    }
  }

  @size = size
}

// Returns where each page that isn't a hole starts, in order.
pub fn Contents.page_offsets(self) -> List<Int> {
  // No byte of the file is left out, unless it's a zero.
  claim every position in 0..@size {
    @byte_at(position) == 0 or result.has(position / page_size * page_size)
  }

  @pages.map((number, _) => number * page_size).filter(offset => offset < @size).sorted()
}

// Takes one of `page_offsets`.
pub fn Contents.page_at(self, offset: Int) -> [u8] {
  claim if offset >= 0 and offset % page_size == 0 {
    result.size == min(page_size, @size - offset)
      and every i, byte in result { byte == @byte_at(offset + i) }
  }

  page = @pages.get(offset / page_size) else panic("the offset isn't in a hole")
  page.value[..min(page_size, @size - offset)]
}
