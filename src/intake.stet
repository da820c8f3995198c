// Holds the rows that one thread has read, until they're made into `Records`.
//
// A table of millions of reviewers wouldn't fit in any cache. So the rows are first dealt into
// *shards* by a hash of the reviewer's name, and each shard's names are numbered later.
import ./names { Hasher, Key, Numbering, key_bytes }
import ./records { Stamp }

// Where a name is in some text.
pub data Span { start: Size, size: Size }

pub inline fn Span.of(self, text: [u8]) -> [u8] {
  from text

  text[@start..@start + @size]
}

pub data Row { reviewer: Span, product: Span, stamp: Stamp }

const shard_bits = 8
pub const shard_count = 1 << shard_bits

// A page has rows end to end, and then `key_bytes` of padding. Each row is a product's number in 4
// bytes, a stamp in 6, the size of the reviewer's name in 1, and the name. A name that's longer
// than `key_bytes` has a size of 0, and then its real size in 8 more bytes.
pub type Page { bytes: List<u8>, used: Size }

const header_bytes = 11
const page_bytes = 4096

pub data Intake {
  hasher: Hasher,
  products: Numbering,
  open_pages: List<Page>,        // for each shard
  full_pages: List<List<Page>>,  // for each shard
  hashed: List<Hashed> = [],     // scratch space
}

data Hashed { product_key: Key, product_hash: u64, reviewer_key: Key, shard: Size }

// What a row needs from memory is fetched this many rows ahead.
const lead = 12

pub fn Intake.new(hasher: Hasher) -> Intake {
  Intake {
    hasher,
    products: Numbering.new(hasher),
    open_pages: List.filled(shard_count, Page { bytes: [], used: 0 }),
    full_pages: List.filled(shard_count, List<Page>()),
  }
}

// `text` has to have `key_bytes` from the start of each name.
pub simd fn Intake.add(edit self, text: [u8], rows: [Row]) {
  hasher = copy @hasher
  @hashed.clear()
  for row in rows {
    product_key = hasher.key(text, row.product.start, row.product.size)
    reviewer_key = hasher.key(text, row.reviewer.start, row.reviewer.size)
    shard = Int(hasher.hash(reviewer_key) >> (64 - shard_bits))
    @hashed.push(Hashed {
      product_key,
      product_hash: hasher.hash(product_key),
      reviewer_key,
      shard,
    })
  }

  for i, row in rows {
    if @hashed.get(i + 2 * lead) is some(later) { @products.prefetch_place(later.product_hash) }
    if @hashed.get(i + lead) is some(soon) {
      @products.prefetch_key(soon.product_hash)
      @open_pages[soon.shard].bytes.prefetch(@open_pages[soon.shard].used + 32)
    }

    hashed = @hashed[i]
    product = @products.number(row.product.of(text), hashed.product_key, hashed.product_hash)
    (key, shard) = (hashed.reviewer_key, hashed.shard)
    size = header_bytes + key.size + if key.size > key_bytes { 8 } else { 0 }
    if @open_pages[shard].used + size + key_bytes > @open_pages[shard].bytes.size {
      @turn_page(shard, size)
    }

    edit page = @open_pages[shard]
    edit out = page.bytes[page.used..]
    page.used += size
    out.store_le32(0, product)
    if key.size > key_bytes {
      out.store_le64(4, row.stamp)
      out.store_le64(header_bytes, u64(key.size))
      out[header_bytes + 8..size].copy_from(row.reviewer.of(text))
    } else {
      out.store_le64(4, row.stamp | (u64(key.size) << 48))
      out.store_le64(header_bytes, key.first)
      out.store_le64(header_bytes + 8, key.second)
      out.store_le64(header_bytes + 16, key.third)
    }
  }
}

fn Intake.turn_page(edit self, shard: Size, row_size: Size) {
  blank = Page { bytes: List.filled(max(page_bytes, row_size + key_bytes), u8(0)), used: 0 }
  full = replace(edit @open_pages[shard], blank)
  if full.used > 0 { @full_pages[shard].push(full) }
}

pub fn Intake.take_pages(edit self, shard: Size) -> List<Page> {
  var pages = @full_pages[shard].take()
  pages.push(replace(edit @open_pages[shard], Page { bytes: [], used: 0 }))
  pages
}

// Calls `visit` with each row's reviewer, that name's key, its product and its stamp.
pub inline fn Page.each_row(self, hasher: Hasher, visit: fn([u8], Key, u32, Stamp)) {
  var at: Size = 0
  while at < @used {
    product = @bytes.load_le32(at)
    word = @bytes.load_le64(at + 4)
    var size = Int((word >> 48) & 0xff)
    at += header_bytes
    if size == 0 {
      size = Int(@bytes.load_le64(at))
      at += 8
    }

    visit(@bytes[at..at + size], hasher.key(@bytes, at, size), product, word & ((1 << 48) - 1))
    at += size
  }
}

pub fn Page.prefetch(self) {
  for at in 0..@used by 64 { @bytes.prefetch(at) }
}
