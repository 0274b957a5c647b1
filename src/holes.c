// The C side of holes.stet.
// cc:
#include "stet.h"
#include <errno.h>
#include <fcntl.h>
#include <string.h>
#include <unistd.h>

// Returns 0, or else the error's number.
static int find_spans(int file, SpanList *spans) {
  for (off_t end = 0;;) {
    off_t start = lseek(file, end, SEEK_DATA);
    if (start < 0) return errno == ENXIO ? 0 : errno;  // ENXIO means that no data is left.
    end = lseek(file, start, SEEK_HOLE);
    if (end < 0) return errno;
    stet_push(spans, (Span){start, end});
  }
}

static StetOutcome holes_data_spans(Text folder, Bytes path, StetOutcome ok(SpanList result)) {
  int top = open(folder.data, O_PATH | O_DIRECTORY);
  if (top < 0) return stet_fail("%s", strerror(errno));

  Text name = stet_text((const char *)path.data, path.size);
  int file = openat(top, name.data, O_RDONLY | O_NOFOLLOW | O_NONBLOCK);
  SpanList spans = {0};
  int error = file < 0 ? errno : find_spans(file, &spans);
  if (file >= 0) close(file);
  close(top);
  return error ? stet_fail("%s", strerror(error)) : ok(spans);
}
