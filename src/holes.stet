// Asks the kernel where a file's holes are. The standard library has no call for that, so holes.c
// makes it, in a sandbox that can only read.
import glue
import grants

pub data Span { start: Size, end: Size }

pub port Holes {
  // Returns the parts of a file below `folder` that aren't holes, in order.
  data_spans(folder: grants.Readable, path: [u8]) readonly -> List<Span> fails glue.LibraryError
    require not path.has(0)
}
