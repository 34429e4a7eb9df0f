// Groups spans into operations, so that the calls of one query count together whatever their ids.
import ./span { Span, is_hexadecimal }

pub data Operation { service: Text, name: Text }

// A trace's operations, each of which is named by its index in `all`.
pub data Catalog {
  all: List<Operation>,
  // Each span's operation.
  of_span: List<Size>,
}

const word_bytes = ascii_set_where(byte => byte is '0'..='9' | 'a'..='z' | 'A'..='Z')
const min_hexadecimal_id_size = 16
const uuid_word_sizes = [8, 4, 4, 4, 12]

pub fn Catalog.of(spans: [Span]) -> Catalog {
  claim keeps_services(result, spans)

  var all = List<Operation>(), of_span = List<Size>(), indexes = Map<Operation, Size>()
  for done, span in spans {
    invariant every known, at in indexes { at < all.size and all[at] == known }
    invariant of_span.size == done and every at in 0..done {
      of_span[at] < all.size and all[of_span[at]].service == spans[at].service
    }

    operation = Operation { service: span.service, name: without_ids(span.name) }
    index = indexes.get_or_insert(operation, all.size)
    if index == all.size { all.push(operation) }
    of_span.push(index)
  }

  Catalog { all, of_span }
}

// Replaces each id in a name by `*`.
fn without_ids(name: Str) -> Text {
  var plain = "", copied = 0, at = 0
  while at < name.size {
    if id_end(name.bytes, at) is some(end) {
      plain.add(name[copied..at])
      plain.push('*')
      (copied, at) = (end, end)
    } else {
      // Skip any word that begins here, and the byte that ends it.
      at = name.bytes.skip(at, word_bytes) + 1
    }
  }

  plain + name[copied..]
}

// If an id begins at `start`, returns where it ends.
fn id_end(name: [u8], start: Size) -> Size? {
  if uuid_end(name, start) is some(end) { return end }
  word = word_at(name, start)
  is_number = not word.is_empty() and word.all(byte => byte.is_digit())
  is_id = is_number or (word.size >= min_hexadecimal_id_size and is_hexadecimal(word))
  if is_id { start + word.size } else { none }
}

fn uuid_end(name: [u8], start: Size) -> Size? {
  var at = start
  for size in uuid_word_sizes {
    if at > start {
      if name.get(at) != '-' { return none }
      at += 1
    }

    word = word_at(name, at)
    if word.size != size or not is_hexadecimal(word) { return none }
    at += size
  }

  at
}

fn word_at(name: [u8], start: Size) -> [u8] { name[start..name.skip(start, word_bytes)] }

// Every span has an operation, which is in the span's own service.
pub spec fn keeps_services(catalog: Catalog, spans: [Span]) -> Bool {
  catalog.of_span.size == spans.size and every index in 0..spans.size {
    is_in_service(catalog, catalog.of_span[index], spans[index].service)
  }
}

pub spec fn is_in_service(catalog: Catalog, operation: Int, service: Str) -> Bool {
  0 <= operation < catalog.all.size and catalog.all[operation].service == service
}
