// Numbers names, which are read straight from the input's bytes.
import hint
import parallel
import splitmix

// Names end to end, which saves an allocation for each.
pub type NameList { bytes: List<u8>, starts: List<Size> }

pub fn NameList.new() -> NameList { NameList { bytes: [], starts: [0] } }

pub fn NameList.count(self) -> Size { @starts.size - 1 }

pub fn NameList.bytes_of(self, number: Size) -> [u8] {
  @bytes[@starts[number]..@starts[number + 1]]
}

pub fn NameList.get(self, number: Size) -> Str {
  @bytes_of(number).utf8() else panic("the input was checked to be UTF-8")
}

fn NameList.push(edit self, name: [u8]) {
  @bytes.extend(name)
  @starts.push(@bytes.size)
}

// A key is read as three words, so the text has to have this many bytes from a name's start.
pub const key_bytes = 24

// A name of up to `key_bytes`, padded with zeros. A longer one has a hash of its end in `third`.
pub data Key { first: u64, second: u64, third: u64, size: Size }

const word_masks: List<[u64; 3]> = List.filled_by(key_bytes + 1, size => {
  [low_bytes(size), low_bytes(size - 8), low_bytes(size - 16)]
})

fn low_bytes(count: Int) -> u64 {
  if count >= 8 { u64.max_value() } else { (u64(1) << (8 * max(count, 0))) - 1 }
}

// The people under suspicion choose their own names, so the hashes are salted.
pub type Hasher { salts: [u64; 4] }

pub fn Hasher.new(seed: u64) -> Hasher {
  var state = seed, salts = [u64(0); 4]
  for edit salt in salts { salt = splitmix.next(edit state) }
  Hasher { salts }
}

pub inline fn Hasher.key(self, text: [u8], start: Size, size: Size) -> Key {
  words = text[start..start + key_bytes]
  masks = word_masks[min(size, key_bytes)]
  Key {
    first: words.load_le64(0) & masks[0],
    second: words.load_le64(8) & masks[1],
    third: if size > key_bytes {
      @hash_end(text[start..start + size])
    } else {
      words.load_le64(16) & masks[2]
    },
    size,
  }
}

fn Hasher.hash_end(self, name: [u8]) -> u64 {
  require name.size > key_bytes

  hint.no_inline()
  var hash = @salts[0]
  for at in 16..name.size by 16 {
    block = name[min(at, name.size - 16)..]
    hash = folded_product(block.load_le64(0) ^ hash, block.load_le64(8) ^ @salts[1])
  }

  hash
}

pub inline fn Hasher.hash(self, key: Key) -> u64 {
  head = folded_product(key.first ^ @salts[0], key.second ^ @salts[1])
  folded_product(head ^ key.third ^ @salts[2], u64(key.size) ^ @salts[3])
}

inline fn folded_product(a: u64, b: u64) -> u64 { a.mul_high(b) ^ (a *% b) }

// Gives each name the next number when it's first seen. It uses the low bits of a hash.
pub type Numbering {
  hasher: Hasher,
  places: List<u32>,  // Each is a number plus 1, or 0 if it's free. At most a third are used.
  keys: List<Key>,
  pub readonly names: NameList,
}

pub fn Numbering.new(hasher: Hasher) -> Numbering {
  Numbering { hasher, places: List.filled(16, u32(0)), keys: [], names: NameList.new() }
}

// Forgets the names, but keeps the room for as many again.
pub fn Numbering.clear(edit self) {
  @places.fill(0)
  @keys.clear()
  @names.bytes.clear()
  @names.starts.truncate(1)
}

inline fn Numbering.home(self, hash: u64) -> Size { Int(hash & u64(@places.size - 1)) }

// To look up many names, call this on them all, then `prefetch_key`, and then `number`.
pub inline fn Numbering.prefetch_place(self, hash: u64) { @places.prefetch(@home(hash)) }

pub inline fn Numbering.prefetch_key(self, hash: u64) {
  @keys.prefetch(Int(@places[@home(hash)]) - 1)
}

pub inline fn Numbering.number(edit self, name: [u8], key: Key, hash: u64) -> u32 {
  var place = @home(hash)
  while @places[place] != 0 {
    number = @places[place] - 1
    known = @keys[number]
    difference = (known.first ^ key.first) | (known.second ^ key.second) | (known.third ^ key.third)
    if (difference | u64(known.size ^ key.size)) == 0 {
      if key.size <= key_bytes or @names.bytes_of(number) == name { return number }
    }

    place = (place + 1) & (@places.size - 1)
  }

  @keys.push(key)
  @names.push(name)
  @places[place] = u32(@keys.size)
  if 3 * @keys.size > @places.size { @grow() }
  u32(@keys.size - 1)
}

fn Numbering.grow(edit self) {
  hint.no_inline()
  @places = List.filled(2 * @places.size, u32(0))
  for number, key in @keys {
    var place = @home(@hasher.hash(key))
    while @places[place] != 0 { place = (place + 1) & (@places.size - 1) }
    @places[place] = u32(number + 1)
  }
}

// Adds the names of one that has the same hasher, and returns their numbers here.
pub fn Numbering.absorb(edit self, other: Numbering) -> List<u32> {
  hashes = other.keys.map(key => @hasher.hash(key))
  List.filled_by(hashes.size, i => {
    if hashes.get(i + 32) is some(hash) { @prefetch_place(hash) }
    if hashes.get(i + 16) is some(hash) { @prefetch_key(hash) }
    @number(other.names.bytes_of(i), other.keys[i], hashes[i])
  })
}

// The first 16 bytes of a name, as numbers that sort in the same order.
data Sortable { first: u64, second: u64, number: u32 }

// Returns the names in order, and for each number, the position of its name among them.
pub fn Numbering.sorted(self) -> (NameList, List<u32>) {
  var order = List.filled_by(@keys.size, i => Sortable {
    first: @keys[i].first.swap_bytes(),
    second: @keys[i].second.swap_bytes(),
    number: u32(i),
  })

  parallel.sort_with(edit order, (a, b) => {
    if a.first != b.first { return a.first < b.first }
    if a.second != b.second { return a.second < b.second }
    @names.bytes_of(a.number).less(@names.bytes_of(b.number))
  })

  var names = NameList.new(), positions = List.filled(order.size, u32(0))
  for position, name in order {
    names.push(@names.bytes_of(name.number))
    positions[name.number] = u32(position)
  }

  (names, positions)
}
