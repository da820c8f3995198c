// Numbers names, which are read straight from the input's bytes.
import parallel
import splitmix
import ./packed { Packed }

// Names end to end, which saves an allocation for each.
pub type NameList { bytes: List<u8>, starts: Packed }

fn NameList.new(take bytes: List<u8>, starts: [Size]) -> NameList {
  NameList { bytes, starts: Packed.new(starts.size, i => starts[i]) }
}

pub fn NameList.count(self) -> Size { @starts.size - 1 }

pub fn NameList.get(self, number: Size) -> Str {
  @bytes[@starts.get(number)..@starts.get(number + 1)].utf8()
    else panic("the input was checked to be UTF-8")
}

// A key is read as three words, so the text has to have this many bytes from a name's start.
pub const key_bytes = 24

// A name of up to `key_bytes`, padded with zeros. A longer one has a hash of its end in `third`.
pub data Key { first: u64, second: u64, third: u64, size: Size }

const word_masks: List<[u64; 3]> = List.filled_by(key_bytes + 1, size => {
  [low_bytes(size), low_bytes(size - 8), low_bytes(size - 16)]
})

fn low_bytes(count: Int) -> u64 {
  if count >= 8 { u64.max_value() } else { (u64(1) << (8 * max(count, 0))) - 1 }
}

// The people under suspicion choose their own names, so the hashes are salted.
pub type Hasher { salts: [u64; 4] }

pub fn Hasher.new(seed: u64) -> Hasher {
  var state = seed, salts = [u64(0); 4]
  for edit salt in salts { salt = splitmix.next(edit state) }
  Hasher { salts }
}

pub inline fn Hasher.key(self, text: [u8], start: Size, size: Size) -> Key {
  words = text[start..start + key_bytes]
  masks = word_masks[min(size, key_bytes)]
  Key {
    first: words.load_le64(0) & masks[0],
    second: words.load_le64(8) & masks[1],
    third: if size > key_bytes {
      @hash_end(text[start..start + size])
    } else {
      words.load_le64(16) & masks[2]
    },
    size,
  }
}

fn Hasher.hash_end(self, name: [u8]) -> u64 {
  require name.size > key_bytes

  var hash = @salts[0]
  for at in 16..name.size by 16 {
    block = name[min(at, name.size - 16)..]
    hash = folded_product(block.load_le64(0) ^ hash, block.load_le64(8) ^ @salts[1])
  }

  hash
}

pub inline fn Hasher.hash(self, key: Key) -> u64 {
  head = folded_product(key.first ^ @salts[0], key.second ^ @salts[1])
  folded_product(head ^ key.third ^ @salts[2], u64(key.size) ^ @salts[3])
}

inline fn folded_product(a: u64, b: u64) -> u64 { a.mul_high(b) ^ (a *% b) }

// Gives each name the next number when it's first seen. It uses the low bits of a hash.
pub type Numbering {
  hasher: Hasher,

  // A free place is 0, and at most a third are used. The others have a number plus 1 in the bits
  // that would index this list, and the rest of the name's hash above those, which saves looking at
  // most other names' keys.
  places: List<u32>,

  keys: List<Key>,
  bytes: List<u8> = [],  // the names, end to end
  starts: List<Size> = [0],
}

pub fn Numbering.new(hasher: Hasher) -> Numbering {
  Numbering { hasher, places: List.filled(16, u32(0)), keys: [] }
}

pub fn Numbering.count(self) -> Size { @keys.size }

pub fn Numbering.names(self) -> NameList { NameList.new(@bytes, @starts) }

fn Numbering.bytes_of(self, number: Size) -> [u8] { @bytes[@starts[number]..@starts[number + 1]] }

// Forgets the names, but keeps the room for as many again.
pub fn Numbering.clear(edit self) {
  @places.fill(0)
  @keys.clear()
  @bytes.clear()
  @starts.truncate(1)
}

inline fn Numbering.index_bits(self) -> u32 { u32(@places.size - 1) }

inline fn Numbering.home(self, hash: u64) -> Size { u32.wrap(hash) & @index_bits() }

inline fn Numbering.next_place(self, place: Size) -> Size { (place + 1) & @index_bits() }

inline fn Numbering.may_match(self, place: Size, hash: u64) -> Bool {
  (@places[place] ^ u32.wrap(hash)) <= @index_bits()
}

// A free place has -1.
inline fn Numbering.number_at(self, place: Size) -> Int { Int(@places[place] & @index_bits()) - 1 }

inline fn Numbering.put(edit self, place: Size, number: Size, hash: u64) {
  @places[place] = (u32.wrap(hash) & ~@index_bits()) | u32(number + 1)
}

// Call this well before `prefetch_key`, and that well before `number`.
pub inline fn Numbering.prefetch_place(self, hash: u64) { @places.prefetch(@home(hash)) }

pub inline fn Numbering.prefetch_key(self, hash: u64) {
  home = @home(hash)
  @keys.prefetch(@number_at((home + Int(not @may_match(home, hash))) & @index_bits()))
}

// Returns the place that has this name, or else the free one where it would go.
inline fn Numbering.place_of(self, name: [u8], key: Key, hash: u64) -> Size {
  var place = @home(hash)
  while @places[place] != 0 {
    if @may_match(place, hash) and @keys[@number_at(place)] == key {
      if key.size <= key_bytes or @bytes_of(@number_at(place)) == name { break }
    }

    place = @next_place(place)
  }

  place
}

pub inline fn Numbering.number(edit self, name: [u8], key: Key, hash: u64) -> u32 {
  place = @place_of(name, key, hash)
  if @places[place] != 0 { return u32(@number_at(place)) }

  @put(place, @keys.size, hash)
  @keys.push(key)
  @bytes.extend(name)
  @starts.push(@bytes.size)
  if 3 * @keys.size > @places.size { @grow() }
  u32(@keys.size - 1)
}

fn Numbering.grow(edit self) {
  @places = List.filled(2 * @places.size, u32(0))
  for number in 0..@keys.size {
    if @keys.get(number + 16) is some(soon) { @prefetch_place(@hasher.hash(soon)) }
    hash = @hasher.hash(@keys[number])
    var place = @home(hash)
    while @places[place] != 0 { place = @next_place(place) }
    @put(place, number, hash)
  }
}

// Adds the names of one that has the same hasher, and returns their numbers here.
pub fn Numbering.absorb(edit self, other: Numbering) -> List<u32> {
  // Most of them are usually here already, and those can be found in parallel. This starts as
  // each one's number plus 1, or 0 if it's new.
  var numbers = List.filled(other.keys.size, u32(0))
  numbers.parallel_chunks(4096, (first, edit part) => {
    hashes = other.keys[first..first + part.size].map(key => @hasher.hash(key))
    for i, edit number in part {
      if hashes.get(i + 32) is some(hash) { @prefetch_place(hash) }
      if hashes.get(i + 16) is some(hash) { @prefetch_key(hash) }
      name = other.bytes_of(first + i)
      number = u32(@number_at(@place_of(name, other.keys[first + i], hashes[i])) + 1)
    }
  })

  for i, edit number in numbers {
    key = other.keys[i]
    number = if number > 0 {
      number - 1
    } else {
      @number(other.bytes_of(i), key, @hasher.hash(key))
    }
  }

  numbers
}

// The first 16 bytes of a name, as numbers that sort in the same order.
data Sortable { first: u64, second: u64, number: u32 }

// Returns the names in order, and for each number, the position of its name among them.
pub fn Numbering.sorted(self) -> (NameList, List<u32>) {
  var order = List.filled_by(@keys.size, i => Sortable {
    first: @keys[i].first.swap_bytes(),
    second: @keys[i].second.swap_bytes(),
    number: u32(i),
  })

  parallel.sort_with(edit order, (a, b) => {
    if a.first != b.first { return a.first < b.first }
    if a.second != b.second { return a.second < b.second }
    @bytes_of(a.number).less(@bytes_of(b.number))
  })

  var bytes = List<u8>(), starts: List<Size> = [0], positions = List.filled(order.size, u32(0))
  for position, name in order {
    bytes.extend(@bytes_of(name.number))
    starts.push(bytes.size)
    positions[name.number] = u32(position)
  }

  (NameList.new(bytes, starts), positions)
}
