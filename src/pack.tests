import file_details
import random
import system { FakeDisk }
import tasks
import ./fixtures { noise, open_base, open_with, restored }
import ./output { Output }
import ./restore

with Fs, Disk, FileInfo, FileControl = FakeDisk.new()

const roomy = Settings { memory_limit: 1 << 20 }
const buffer_size = 5000  // for restoring

// Packs the bytes, checks that they're restored exactly, and returns the pieces.
fn round_trip(original: [u8], settings: Settings = roomy, base: List<u8>? = none) -> List<Piece> {
  file = open_with("in", original)
  var bytes = List<u8>()
  summary = pack(file, open_base(base), settings, parcel => bytes.extend(parcel.bytes))

  expect restored(bytes, buffer_size, base) == original
  expect summary.index_bytes <= settings.memory_limit
  pieces_of(bytes)
}

fn pieces_of(bytes: [u8]) -> List<Piece> {
  (header, header_size) = packed.read_header(bytes)
  var pieces = List<Piece>(), at = header_size, done = header.base_size()
  size = done + header.size
  while done < size {
    (piece, head_size) = packed.read_piece(bytes[at..], done, size - done)
    pieces.push(piece)
    at += head_size
    match piece {
      :remainder(count) => {
        at += count
        done += count
      }
      :repeat(count, _) => done += count
    }
  }

  pieces
}

fn copies(pieces: [Piece]) -> List<Piece> { pieces.filter(piece => piece is :repeat(_, _)) }

type PartSize = Int where 0 <= it <= 3000
type BlockSize = Int where 100 <= it <= 20_000
type SmallLimit = Int where 64 <= it <= 1000

// One step in making up a file.
type Part =
  | fresh(PartSize)
  | again(from: u16, PartSize)
  | run(u8, PartSize)
  | byte(u8)
  | rows(width: u8, PartSize)

// A column with two values has only a few hundred different stretches of 64 bytes.
fn two_valued_rows(seed: Int, width: Size, size: Size) -> Text {
  var rng = random.new(seed), rows = ""
  while rows.size < size {
    rows.add(["yes", "no"][rng.below(2)].pad_end(width - 1) + "\n")
  }

  rows
}

fn file_of(parts: [Part]) -> List<u8> {
  var bytes = noise(-1, 2000)
  for i, part in parts {
    match part {
      :fresh(size) => bytes.append(noise(i, size))
      :again(from, size) => {
        start = Int(from) % bytes.size
        for at in start..start + 2 * size { bytes.push(bytes[at]) }
      }
      :run(byte, size) => bytes.grow_by(size, byte)
      :byte(byte) => bytes.push(byte)
      :rows(width, size) => bytes.extend(two_valued_rows(i, 4 + Int(width), 4 * size))
    }
  }

  bytes
}

test "any file is restored exactly" (
  parts: List<Part>,
  memory_limit: SmallLimit,
  block_size: BlockSize,
) {
  for piece in round_trip(file_of(parts), Settings { memory_limit, block_size }) {
    if piece is :repeat(size, _) { expect size >= 512 }
  }
}

test "a file with no repeats is left untouched" {
  expect round_trip([]).is_empty()
  expect round_trip("a") == [:remainder(1)]
  expect round_trip(noise(1, 10_000)) == [:remainder(10_000)]
}

test "a repeat becomes one copy, whatever blocks it crosses" {
  part = noise(1, 6000)
  block_size = each(1, 511, 512, 513, 4000, 9002, 15_002, 1 << 20)
  expect round_trip(concat(["a", part, noise(2, 3000), "b", part, "c"]), Settings {
    ..roomy,
    block_size,
  }) == [:remainder(9002), :repeat(6000, 9001), :remainder(1)]
}

test "a repeat may overlap its original" {
  expect round_trip(noise(1, 5000).repeat(9)) == [:remainder(5000), :repeat(40_000, 5000)]
}

test "a long run of a short pattern is one copy" {
  period = each(1, 2, 7, 64, 300, 4096)
  run = noise(2, period).repeat(200_000 / period)
  file = concat([noise(1, 1000), run, noise(3, 1000)])
  expect copies(round_trip(file, Settings { memory_limit: 64, block_size: 70_000 }))
    == [:repeat(run.size - period, period)]
}

test "a run of pages that are mostly zeros is one copy" {
  page = concat(["page header", [u8(0); 4085]])
  expect copies(round_trip(page.repeat(50))) == [:repeat(49 * 4096, 4096)]
}

test "a run of pages that each have a repeat inside them ends as one copy" {
  twice = noise(each(0..30), 1898)
  page = concat([twice, noise(-1, 150), twice, noise(-2, 150)])
  expect round_trip(noise(-3, 2500) + page.repeat(100)).last() is some(:repeat(size, _))
    and size >= 80 * 4096
}

// A pattern that's made of a few phrases, each of which may come more than once.
fn pattern_of(seed: Int, size: Size) -> List<u8> {
  var rng = random.new(seed), pattern = List<u8>()
  phrases = List.filled_by(1 + rng.below(3), _ => rng.bytes(rng.below(size / 2 + 1)))
  while pattern.size < size {
    pattern.extend(phrases[rng.below(phrases.size)])
    pattern.append(rng.bytes(1 + rng.below(100)))
  }

  copy pattern[..size]
}

fn longest_copy(pieces: [Piece]) -> Int {
  pieces.map(piece => if piece is :repeat(size, _) { size } else { 0 }).max() else 0
}

type ShortPeriod = Int where 1 <= it <= 4096

// A period that divides the size of a stripe meets the end of each at the same place.
test "any pattern of up to 4 KiB is one copy after its first 75 KB" (
  seed: Int,
  period: ShortPeriod,
  lead: PartSize,
) {
  pattern = pattern_of(seed, each(period, 2048, 4096))
  run = pattern.repeat(200_000 / pattern.size)
  expect longest_copy(round_trip(noise(-1, lead) + run)) >= run.size - 75_000
}

test "a run of 8 KiB pages is found after the index has filled" {
  file = noise(-1, 1_000_000) + noise(each(0..5), 8192).repeat(100)
  expect longest_copy(round_trip(file, Settings { memory_limit: 1024 })) == 99 * 8192
}

type LongPeriod = Int where 4096 < it <= 50_000

// The noise thins an index of any size to about one landmark in 16.
test "a run of any longer pattern is found after the index has filled" (
  seed: Int,
  period: LongPeriod,
  memory_limit: SmallLimit,
) {
  run = pattern_of(seed, period).repeat(1_000_000 / period)
  pieces = round_trip(noise(-1, 500 * memory_limit) + run, Settings { memory_limit })
  expect longest_copy(pieces) >= run.size / 2
}

test "a third version is copied from the second" {
  var second = noise(1, 20_000)
  second[10_000] ^= 1
  expect round_trip(concat([noise(1, 20_000), second, second]))
    == [:remainder(20_000), :repeat(10_000, 20_000), :remainder(1), :repeat(29_999, 20_000)]
}

test "a distant repeat is found whole by an index that's far too small for the file" {
  part = noise(1, 150_000)
  file = concat(["a", part, noise(2, 1_500_000), "b", part, "c"])
  pieces = round_trip(file, Settings { memory_limit: 1024, block_size: 10_000 })
  expect copies(pieces) == [:repeat(150_000, 1_650_001)]
}

// Rows that are much alike, as a database dumps them. Only a number and a word or two differ.
type Layout = sql | csv | ids | json | fixed_width

fn row(layout: Layout, id: Int, edit rng: random.Rng) -> Text {
  name = ["ann", "bo", "cy", "di"][rng.below(4)]
  match layout {
    :sql => "INSERT INTO orders (id, customer, status) VALUES ({id}, '{name}', 'shipped');\n"
    :csv => "{id},{name},{rng.below(100)}\n"
    :ids => "{id}\n"
    :json => "\{\"id\":{id},\"type\":\"heartbeat\",\"message\":\"there is nothing to report\"}\n"
    :fixed_width => "{id}".pad_end(80) + name.pad_end(79) + "\n"
  }
}

// Two versions of one dump. `new_bytes` counts what the second has that the first doesn't.
type Versions { first: Text = "", second: Text = "", new_bytes: Size = 0 }

type RowChange = edited | inserted | removed

// Puts `gap` bytes of unchanged rows before, between and after the changes.
fn versions(layout: Layout, changes: [RowChange], gap: Size) -> Versions {
  var rng = random.new(1), dump = Versions {}, id = 0
  for section in 0..=changes.size {
    end = dump.first.size + gap
    while dump.first.size < end {
      id += 1
      same = row(layout, id, edit rng)
      dump.first.add(same)
      dump.second.add(same)
    }

    change = changes.get(section) else break
    id += 1
    changed = row(layout, id, edit rng)
    if change != :inserted { dump.first.add(changed) }
    if change != :removed {
      dump.second.add(if change == :edited { "#{changed[1..]}" } else { changed })
    }

    dump.new_bytes += match change {
      :edited => 1
      :inserted => changed.size
      :removed => 0
    }
  }

  dump
}

fn left_over(pieces: [Piece]) -> Int {
  pieces.sum(piece => if piece is :remainder(size) { size } else { 0 })
}

test "a dump's second version costs only its changed rows, even after the index has filled" {
  changes: List<RowChange> = [:edited, :inserted, :removed, :inserted, :edited, :removed]
  dump = versions(each(Layout.all), changes, 30_000)

  // The first version has some 360 landmarks, and the smaller index has 128 slots.
  settings = Settings { memory_limit: each(1 << 20, 1024), block_size: 50_000 }
  pieces = round_trip(dump.first + dump.second, settings)
  expect copies(pieces).size == changes.size + 1
  expect left_over(pieces) <= dump.first.size + dump.new_bytes
}

test "a repeat of rows with too little variety for ordinary landmarks is found whole" {
  rows = two_valued_rows(1, each(20, 100), 150_000)
  expect landmarks.find(rows, 0, 0, rows.size).is_empty()

  pieces = round_trip("a{rows}b{rows}c", Settings {
    memory_limit: each(1 << 20, 1024),
    block_size: 100_000,
  })

  expect pieces.last() == :remainder(1) and copies(pieces) == [:repeat(rows.size, rows.size + 1)]
}

// Rows that are each one of a few values, so that any one landmark keeps recurring by chance.
fn column(seed: Int, value_count: Size, width: Size, size: Size) -> List<u8> {
  var rng = random.new(seed), rows = List<u8>()
  values = List.filled_by(value_count, _ => rng.bytes(width))
  while rows.size < size { rows.extend(values[rng.below(value_count)]) }
  rows
}

test "a distant repeat of a column with four values is found, even after the index has filled" {
  rows = column(each(0..4), 4, 150, 3_000_000)
  file = concat(["a", rows, noise(-1, 1_000_000), "b", rows])
  pieces = round_trip(file, Settings { memory_limit: each(1 << 20, 4096) })
  expect pieces.last() is some(:repeat(size, distance))
    and size >= rows.size / 2
    and distance == rows.size + 1_000_001
}

type ValueCount = Int where 2 <= it <= 12
type Width = Int where 1 <= it <= 2000

// These range from having no ordinary landmarks to having only ones that recur every few rows.
test "a large repeat of any column of a few values ends as one copy" (
  seed: Int,
  value_count: ValueCount,
  width: Width,
  gap: PartSize,
) {
  rows = column(seed, value_count, width, 1_500_000)
  expect round_trip(concat([rows, noise(-1, gap), rows])).last() is some(:repeat(size, _))
    and size >= rows.size / 4
}

type HeadingSize = Int where 1000 <= it <= 20_000
type HeadingCount = Int where 1 <= it <= 30
type CellWidth = Int where 8 <= it <= 60
type Padding = Int where 0 <= it <= 20_000

// Records whose headings come round in a fixed order, so that only their cells tell them apart.
type Form {
  heading_size: HeadingSize,
  headings: HeadingCount,
  width: CellWidth,
  padding: (Padding, Padding),
}

fn Form.records(self, seed: Int, margin: Size, size: Size) -> List<u8> {
  var rng = random.new(seed), records = List<u8>()
  headings = List.filled_by(@headings, _ => rng.bytes(@heading_size))
  while records.size < size {
    for heading in headings {
      records.extend(heading)
      records.grow_by(@padding.0, ' ')
      records.extend(two_valued_rows(rng.below(1 << 40), @width, 100 * @width))
      records.grow_by(@padding.1 + margin, ' ')
    }
  }

  records
}

test "a large repeat of records is found within 1 MB, wherever in them their variety is" (
  seed: Int,
  form: Form,
  has_base: Bool,
) {
  // A margin keeps the cells out of what any landmark in a heading stands for.
  margin = each(0, landmarks.context_size)
  records = form.records(seed, margin, 1_500_000)
  pieces = if has_base {
    round_trip(records, base: copy records)
  } else {
    round_trip(records + records)
  }

  expect pieces.last() is some(:repeat(size, _)) and size > records.size - 1_000_000
}

// The index of the largest file has one bit to tell keys of a rank apart.
test "an index that confuses most keys causes no copy and no panic" {
  file = open_with("in", noise(each(0..20), 100_000))
  var packer = Packer { input: Input.new(Joined.new(file)), index: Index.new(64, 1 << 56) }
  packer.input.load(0, 100_000)
  packer.pack_block(0, 100_000, _ => {})
  expect packer.covered() == 0
}

test "a dump with changes close together is restored exactly" (
  layout: Layout,
  changes: List<RowChange>,
  gap: PartSize,
  block_size: BlockSize,
) {
  dump = versions(layout, changes, gap)
  _ = round_trip(dump.first + dump.second, Settings { ..roomy, block_size })
}

test "output starts long before the input ends" {
  expect round_trip(noise(1, 1_000_000), Settings { ..roomy, block_size: 100_000 }).size >= 9
}

// Changes 16 of the bytes without changing their XXH64. The hash takes every fourth word into one
// accumulator, so a change to the first word can be canceled out in the fifth.
fn collide(edit context: [u8]) {
  (prime1, prime2) = (u64(0x9e37_79b1_85eb_ca87), u64(0xc2b2_ae3d_27d4_eb4f))
  var inverse = prime2
  for _ in 0..5 { inverse = inverse *% (2 -% prime2 *% inverse) }

  word = context.load_le64(0)
  states = [word, ~word].map(w => (prime1 +% prime2 +% w *% prime2).rotate_left(31) *% prime1)
  context.store_le64(0, ~word)
  context.store_le64(32, context.load_le64(32) +% (states[0] -% states[1]) *% inverse)
}

test "a real hash collision isn't copied" {
  bytes = noise(1, 5000)
  end = landmarks.find(bytes, 0, 0, bytes.size)[0].end
  original = bytes[end - 512..end]
  var impostor = copy original
  collide(edit impostor)
  expect impostor != original
  expect landmarks.find(impostor, 0, 0, 512) == landmarks.find(original, 0, 0, 512)

  expect copies(round_trip(concat([original, "a", original]))) == [:repeat(512, 513)]
  expect copies(round_trip(concat([original, "a", impostor]))).is_empty()
}

test "a file that's edited while it's packed is refused" {
  editor = io.open_to_write("in")
  editor.add(noise(1, 1000))
  _ = tasks.sleep(1s)  // An edit is known by its time, and a test's clock only moves in a wait.
  file = io.open("in")
  expect pack(file, none, roomy, _ => editor.write_at(0, "x")) fails io.Error {
    reason: :changed,
    ..,
  }
}

test "what was sent for a file that was edited meanwhile can't be restored" {
  editor = io.open_to_write("in")
  editor.add(noise(1, 500_000))
  _ = tasks.sleep(1s)
  var sent = List<u8>()
  expect pack(io.open("in"), none, Settings { ..roomy, block_size: 200_000 }, parcel => {
    sent.extend(parcel.bytes)
    if sent.size > 1000 {
      editor.write_at(100, "debit")
      editor.write_at(450_000, "credit")
    }
  }) fails io.Error { reason: :changed, .. }

  expect restored(sent, buffer_size) fails packed.Damage.cut_short
}

type Mishap = edit_at(u16) | cut_to(u16) | grow | failed_output

fn Mishap.strike(self, editor: io.File) {
  match self {
    :edit_at(at) => editor.write_at(Int(at) % editor.size(), "x")
    :cut_to(size) => editor.resize(Int(size) % editor.size())
    :grow => editor.add("x")
    :failed_output => fail editor.error(:full)
  }
}

// Packs "in", and calls `strike` as the parcel that `moment` picks is sent. That's any but the
// last, which is the checksum, by when the files have been checked. Returns what was sent, and any
// failure.
fn pack_and_strike(
  base: read io.File?,
  settings: Settings,
  moment: u16,
  strike: fn() fails io.Error,
) -> (List<u8>, io.Error?) {
  var parcels = 0
  _ = pack(io.open("in"), base, settings, _ => { parcels += 1 })

  var sent = List<u8>(), to_go = Int(moment) % (parcels - 1)
  _ = pack(io.open("in"), base, settings, parcel => {
    sent.extend(parcel.bytes)
    if to_go == 0 { strike() }
    to_go -= 1
  }) catch e {
    return (sent, e)
  }

  (sent, none)
}

// In a pipeline, the data outlives the exit code.
test "what a failed pack has sent is never taken for the whole" (
  parts: List<Part>,
  block_size: BlockSize,
  mishap: Mishap,
  moment: u16,
  read_once: Bool,
) {
  original = file_of(parts)
  editor = io.open_to_write("in")
  editor.add(original)
  _ = tasks.sleep(1s)
  settings = Settings { ..roomy, block_size, read_once }
  (sent, failure) = pack_and_strike(none, settings, moment, () => mishap.strike(editor))
  expect failure is not none
  expect restored(sent, buffer_size) fails packed.Damage.cut_short
}

// Flips a bit of the file, and leaves its size and its modification time as they were.
fn edit_unseen(at: Size, name: Str = "in") {
  editor = io.open_to_write("./{name}")
  modified = editor.stat().modified
  editor.write_at(at, [Fs.files[name][at] ^ 1])
  file_details.set_metadata(editor, modified: modified)
}

// An edit ahead of the first reading does no harm, since it's packed with the rest.
test "after any unseen edit, pack either fails or has packed the file as it now is" (
  parts: List<Part>,
  block_size: BlockSize,
  place: u16,
  moment: u16,
) {
  original = file_of(parts)
  Fs.files["in"] = original
  settings = Settings { ..roomy, block_size }
  at = Int(place) % original.size
  (sent, failure) = pack_and_strike(none, settings, moment, () => edit_unseen(at))
  if failure is none {
    expect restored(sent, buffer_size) == io.read("in")
  } else {
    expect failure == io.error("in", :changed)
    expect restored(sent, buffer_size) fails packed.Damage.cut_short
  }
}

test "an unseen edit is noticed at either end of each part of the second reading" {
  Fs.files["in"] = noise(1, (512 << 10) + 1)
  at = each(0, (256 << 10) - 1, 256 << 10, (512 << 10) - 1, 512 << 10)

  // The file is one block, which has been read by the time that anything follows the header.
  var parcels = 0
  expect pack(io.open("in"), none, roomy, _ => {
    parcels += 1
    if parcels == 2 { edit_unseen(at) }
  }) fails io.Error { reason: :changed, .. }
}

test "a file at rest gives the same bytes and summary, whether it's read once or twice" (
  parts: List<Part>,
  block_size: BlockSize,
) {
  Fs.files["in"] = file_of(parts)
  [once, twice] = [true, false].map(read_once => {
    var sent = List<u8>()
    settings = Settings { ..roomy, block_size, read_once }
    report = pack(io.open("in"), none, settings, parcel => sent.extend(parcel.bytes)).report()
    (sent, report)
  }) else panic("there are two")

  expect once == twice
}

// Packs and restores "in", each in 1 MiB of memory, and checks that it comes back exactly.
fn round_trip_under_cap(base: Path?) -> Summary {
  cap = tasks.Limits { memory: 1 << 20 }
  summary = tasks.isolated(limits: cap, () => {
    out = io.open_to_write("packed")
    settings = Settings { memory_limit: 1024, block_size: 100_000 }
    pack(io.open("in"), base.map(path => io.open(path)), settings, parcel => out.add(parcel.bytes))
  })

  tasks.isolated(limits: cap, () => {
    file = io.open_to_write("restored")
    var output = Output.new(file.handle.id(), 100_000)
    restore.restore(io.reader("packed"), base.map(path => io.open(path)), edit output)
  })

  expect Fs.files["restored"] == Fs.files["in"]
  summary
}

// Has a remainder, a distant copy and a run, each of which is larger than the cap.
test "packing and restoring fit in far less memory than the file or any of its pieces" {
  part = noise(1, 3 << 20)
  Fs.files["in"] = concat([part, part, List.filled(3 << 20, u8(0))])
  expect round_trip_under_cap(base: none).copied_bytes == (6 << 20) - 1
}

test "packing and restoring fit in far less memory than the base or a copy from it" {
  (Fs.files["in"], Fs.files["base"]) = (noise(1, 4 << 20), noise(1, 4 << 20))
  expect round_trip_under_cap(base: "base").copied_from_base == 4 << 20
}

test "any file is restored exactly with its base, wherever the two are cut apart" (
  parts: List<Part>,
  cut: u16,
  memory_limit: SmallLimit,
  block_size: BlockSize,
) {
  both = file_of(parts)
  at = each(0, Int(cut) % both.size, both.size)
  for piece in round_trip(both[at..], Settings { memory_limit, block_size }, copy both[..at]) {
    if piece is :repeat(size, _) { expect size >= 512 }
  }
}

test "copies come from anywhere in the base, and from the file too" {
  (base, fresh) = (noise(1, 30_000), noise(2, 5000))
  file = concat([base[20_000..], "a", base[..6000], fresh, "b", fresh])
  expect round_trip(file, Settings { ..roomy, block_size: each(1, 4000, 1 << 20) }, base) == [
    :repeat(10_000, 10_000),
    :remainder(1),
    :repeat(6000, 40_001),
    :remainder(5001),
    :repeat(5000, 5001),
  ]
}

test "a copy may run on from the base into the file, and only its start counts as the base's" {
  (base, fresh) = (noise(1, 9000), noise(2, 3000))
  expect round_trip(concat([fresh, "a", base[5000..], fresh]), base: base)
    == [:remainder(3001), :repeat(7000, 7001)]
  summary = pack(io.open("in"), io.open("base"), roomy, _ => {})
  expect (summary.size, summary.copied_bytes, summary.copied_from_base) == (10_001, 7000, 4000)
}

// The file's part is too short to be found by itself.
test "a run or a repeat that the base ends with goes on in the file" {
  period = each(1, 300, 50_000)
  run = noise(1, period).repeat(200_000 / period)
  at = run.size - 600
  expect round_trip(run[at..] + noise(2, 1000), Settings { memory_limit: 1024 }, copy run[..at])
    == [:repeat(600, period), :remainder(1000)]
}

test "a dump costs no more against its first version than it does joined to it" (
  layout: Layout,
  changes: List<RowChange>,
  gap: PartSize,
) {
  dump = versions(layout, changes.first_items(10), 5 * gap)
  settings = Settings { memory_limit: each(1 << 20, 1024), block_size: 50_000 }
  var at = 0, left_if_joined = 0
  for piece in round_trip(dump.first + dump.second, settings) {
    match piece {
      :remainder(size) => {
        at += size
        left_if_joined += (at - dump.first.size).clamp(0, size)
      }
      :repeat(size, _) => at += size
    }
  }

  expect left_over(round_trip(dump.second, settings, copy dump.first.bytes)) <= left_if_joined
}

test "a small file is found at the start of a base that has filled the index" {
  part = noise(1, 150_000)
  settings = Settings { memory_limit: 1024, block_size: 10_000 }
  expect round_trip(part, settings, part + noise(2, 1_500_000)) == [:repeat(150_000, 1_650_000)]
}

test "a column of a few values is found in the base" {
  rows = each(copy two_valued_rows(1, 20, 1_000_000).bytes, column(1, 4, 150, 1_000_000))
  expect round_trip(rows, base: rows + noise(-1, 100_000)).last() is some(:repeat(size, distance))
    and size >= rows.size / 2
    and distance == rows.size + 100_000
}

// All of the base has been read by the time that anything is sent.
test "any change to the base fails the pack by its name, and what was sent isn't whole" (
  parts: List<Part>,
  block_size: BlockSize,
  change: Mishap?,
  place: u16,
  moment: u16,
  read_once: Bool,
) {
  base = file_of(parts)
  Fs.files["in"] = base[1000..] + noise(-2, 1000)
  editor = io.open_to_write("base")
  editor.add(base)
  _ = tasks.sleep(1s)

  // Only a second reading can notice an unseen edit.
  settings = Settings { ..roomy, block_size, read_once: read_once and change is not none }
  (sent, failure) = pack_and_strike(io.open("base"), settings, moment, () => match change {
    some(mishap) => mishap.strike(editor)
    none => edit_unseen(Int(place) % base.size, "base")
  })

  expect failure?.path == "base"
  expect restored(sent, buffer_size, base) fails packed.Damage.cut_short
}

test "--read-once skips the base's second reading too" {
  (Fs.files["in"], Fs.files["base"]) = (noise(1, 1000), noise(2, 1000))
  var parcels = 0
  expect pack(io.open("in"), io.open("base"), Settings { ..roomy, read_once: true }, _ => {
    parcels += 1
    if parcels == 1 { edit_unseen(0, "base") }
  }) succeeds
}
