// Turns a file into packed data in one pass, and checks in a second that the file is the same. Any
// base is read first, and places count from its start.
import io
import ./bookmark { Bookmark }
import ./checksum { Checksum }
import ./index { Index, MemoryLimit }
import ./input { Block, Input, Repeat }
import ./joined { Joined }
import ./landmarks
import ./outlet { Outlet, Parcel }
import ./packed { Contents, Fingerprint, Header, Piece }
import ./stripes { Stripe, search_block, stripe_size }
import ./trail { Trail }

const min_copy_size = landmarks.context_size

// A repeat is only noticed at its first landmark, so the bytes before that mustn't have been
// written yet. This many landmarks' worth are held back, and a longer gap comes about once in
// 10^12.
const landmarks_held_back = 32

// The bookmark is kept for this many landmarks' worth, since a longer pattern nearly always has one
// that the index admits. One with repeats inside it has fewer, so two stripes are the least.
const landmarks_per_bookmark = 8

// A block comes with this much of the one before it, since a search looks back from each place.
const overlap = landmarks.reach

pub data Settings {
  memory_limit: MemoryLimit,   // for the index
  block_size: Size = 4 << 20,  // how much of the file is read at a time
  read_once: Bool = false,     // whether to skip the second reading
} where block_size > 0

// What a run did.
pub data Summary {
  size: Size,
  copies: Size,
  copied_bytes: Size,
  base_size: Size?,
  copied_from_base: Size,
  index_bytes: Int,
  landmark_spacing: Int,
  outlet: Outlet,  // for claims about what was sent
}

pub fn Summary.report(self) -> Text {
  lines = """
    read    {@size.with_commas()} bytes
    copied  {@copied_bytes.with_commas()} bytes, in {@copies.with_noun("copy", "copies")}
    left    {(@size - @copied_bytes).with_commas()} bytes
    index   {@index_bytes.with_commas()} bytes, with a landmark about every {@landmark_spacing.with_commas()} bytes
    """
  size = @base_size else return lines
  "{lines}\nbase    {size.with_commas()} bytes, {@copied_from_base.with_commas()} copied from it"
}

// The bytes around `at` may be the same as those `distance` before them.
type Guess {
  at: Size,
  distance: Size,
  looks_past_copy: Bool = true,  // whether it's worth trying even if a copy already has `at`
}

type Packer {
  input: Input,
  index: Index,
  bookmark: Bookmark = Bookmark.new(),
  trail: Trail = Trail.new(),
  outlet: Outlet = Outlet.new(),
  copies: Size = 0,
  copied_bytes: Size = 0,
  copied_from_base: Size = 0,
  written: Size = 0,     // the base and the pieces so far come to this much
  open: Repeat? = none,  // starts at `written`, and may go on in the next block

  // The last guess in the base, since a repeat or a run there may go on in the file.
  distance_at_join: Size? = none,
}

// Whether what the packer holds is true of files that have these contents.
spec fn Packer.is_from(self, contents: Contents) -> Bool {
  @input.is_from(contents)
    and @written <= @input.files.size
    and packed.begins(@outlet.sent, contents, @written)
    and if @open is some(repeat) {
      repeat.start == @written and repeat.size() > 0 and repeat.is_in(contents.joined())
    }
}

// If the packer agreed with the file before, then it still does.
spec fn Packer.follows(self, earlier: Packer) -> Bool {
  identical(@input.files, earlier.input.files) and every contents: Contents {
    if earlier.input.files.holds(contents) and earlier.is_from(contents) { @is_from(contents) }
  }
}

// If the packer agreed with the file before, then the repeat is real and comes next.
spec fn Packer.may_copy(self, repeat: Repeat, earlier: Packer) -> Bool {
  every contents: Contents {
    if earlier.input.files.holds(contents) and earlier.is_from(contents) {
      repeat.start == @written and repeat.is_in(contents.joined())
    }
  }
}

// What a first reading did, and the checksums of what it read.
type Reading { summary: Summary, checksum: Checksum, base_checksum: Checksum }

// Passes the packed data to `add`, a part at a time. Fails if either file changes meanwhile.
pub fn pack(
  file: io.File,
  base: read io.File?,
  settings: Settings,
  add: fn(Parcel) fails io.Error,
) -> Summary {
  claim never uses files except [files.read, add]

  // None of the buffers that hold parts of the files grows with them.
  claim before Block.load(_, _, start, end) {
    end - start <= max(settings.block_size + (8 << 10), 258 << 10)
  }

  // What it sends is a packed form of the file, which is what `restore` is proved to undo.
  claim every contents: Contents {
    if succeeds and joined.holds(file, base, contents) {
      packed.is_packed(result.outlet.sent, contents)
    }
  }

  // The checksum is what makes the data restorable, so it waits until the files have been checked.
  claim if succeeds { Checksum.digest called }
  claim before Checksum.header_digest(_) { Outlet.send never called }
  claim before Checksum.digest(sent) {
    was_watched(file)
      and (if base is some(given) { was_watched(given) })
      and any pack_blocks(_, _, _, _) returned first {
        sent.bytes == first.checksum.bytes
          and if not settings.read_once {
            was_reread(file, first.checksum)
              and if base is some(given) { was_reread(given, first.base_checksum) }
          }
      }
  }

  // Making the pieces rereads parts of the files, so the second readings come after all of that.
  claim before input.checksum_of(_) { pack_blocks returned _ and not settings.read_once }

  reading = file.fail_if_changed(() => match base {
    some(given) => given.fail_if_changed(() => pack_and_reread(file, base, settings, add))
    none => pack_and_reread(file, base, settings, add)
  })

  var summary = reading.summary
  summary.outlet.send(reading.checksum.digest(), add)
  prove every contents: Contents {
    if joined.holds(file, base, contents) { packed.is_packed(summary.outlet.sent, contents) }
  } by {
    packed.checksum_ends(reading.summary.outlet.sent, contents)
  }

  summary
}

// Whether the file's size and modification time were the same after a reading as before it.
spec fn was_watched(file: io.File) -> Bool {
  any io.File.fail_if_changed<Reading>(watched, _) returned _ { watched.name == file.name }
}

// Whether a second reading of the file has had the same checksum as the first.
spec fn was_reread(file: io.File, first: Checksum) -> Bool {
  any input.checksum_of(reread) returned second {
    reread.name == file.name and checksum.of(second.bytes) == checksum.of(first.bytes)
  }
}

fn pack_and_reread(
  file: io.File,
  base: read io.File?,
  settings: Settings,
  add: fn(Parcel) fails io.Error,
) -> Reading {
  first = pack_blocks(file, base, settings, add)
  if not settings.read_once {
    reread(file, first.checksum)
    if base is some(given) { reread(given, first.base_checksum) }
  }

  first
}

fn reread(file: io.File, first: Checksum) {
  if not input.checksum_of(file).matches(first) { fail file.error(:changed) }
}

// Sends the header and the pieces, but not the checksum that has to follow them.
fn pack_blocks(
  file: io.File,
  base: read io.File?,
  settings: Settings,
  add: fn(Parcel) fails io.Error,
) -> Reading {
  claim never uses files except [files.read, add]
  claim every contents: Contents {
    if succeeds and joined.holds(file, base, contents) {
      packed.begins(result.summary.outlet.sent, contents, contents.joined().size)
        and result.checksum.bytes == contents.file
        and result.base_checksum.bytes == contents.joined()[..contents.base_size()]
    }
  }

  // Whatever the hashes and the index say, a copy is only written where its bytes really repeat.
  claim before Packer.write_copy(packer, repeat, _) {
    every contents: Contents {
      if joined.holds(file, base, contents) {
        repeat.start == packer.written and repeat.is_in(contents.joined())
      }
    }
  }

  files = Joined.new(file, base)
  (base_size, size) = (files.base_size, files.size)
  index = Index.new(settings.memory_limit, size)
  var packer = Packer { input: Input.new(files), index, written: base_size }
  base_checksum = packer.visit_base(settings.block_size)
  fingerprint = Fingerprint { size: base_size, checksum: base_checksum.header_digest() }
  header = Header { size: size - base_size, base: if base is none { none } else { fingerprint } }
  packer.outlet.send(header.bytes(), add)
  prove every contents: Contents {
    if joined.holds(file, base, contents) { packer.is_from(contents) }
  } by {
    packed.header_begins(header, contents)
  }

  var checksum = Checksum.new()
  for start in base_size..size by settings.block_size {
    invariant identical(packer.input.files, files)
    invariant every contents: Contents {
      if joined.holds(file, base, contents) {
        packer.is_from(contents) and checksum.bytes == contents.file[..min(start, size) - base_size]
      }
    }

    end = min(start + settings.block_size, size)
    packer.input.load(max(start - overlap, 0), end)
    checksum.add(packer.input.block.bytes.last_items(end - start))
    packer.pack_block(start, end, add)
  }

  files.check_ends()
  packer.write_up_to(size, add)
  Reading { summary: packer.summary(header), checksum, base_checksum }
}

fn Packer.summary(self, header: Header) -> Summary {
  Summary {
    size: header.size,
    copies: @copies,
    copied_bytes: @copied_bytes,
    base_size: header.base?.size,
    copied_from_base: @copied_from_base,
    index_bytes: @index.memory(),
    landmark_spacing: @index.spacing(),
    outlet: @outlet,
  }
}

// Remembers the base's landmarks as if it were being packed, and returns its checksum.
fn Packer.visit_base(edit self, block_size: Size) -> Checksum {
  require block_size > 0
  claim identical(@input.files, old @input.files)
  claim every contents: Contents {
    if succeeds and @input.files.holds(contents) and (old self).input.is_from(contents) {
      @input.is_from(contents) and result.bytes == contents.joined()[..contents.base_size()]
    }
  }

  size = @input.files.base_size
  var checksum = Checksum.new()
  for start in 0..size by block_size {
    invariant identical(@input.files, old @input.files)
    invariant every contents: Contents {
      if @input.files.holds(contents) and (old self).input.is_from(contents) {
        @input.is_from(contents) and checksum.bytes == contents.joined()[..min(start, size)]
      }
    }

    end = min(start + block_size, size)
    @input.load(max(start - overlap, 0), end)
    checksum.add(@input.block.bytes.last_items(end - start))
    for stripe in search_block(@input.block, start) {
      if @visit_landmarks(stripe).last() is some(guess) { @distance_at_join = guess.distance }
    }
  }

  checksum
}

// Handles the bytes from `start` to `end`, which have just been loaded.
fn Packer.pack_block(edit self, start: Size, end: Size, add: fn(Parcel) fails io.Error) {
  claim before Packer.write_copy(packer, repeat, _) { packer.may_copy(repeat, old self) }
  claim if succeeds { @follows(old self) }

  if @open is some(repeat) and repeat.end == start { @open = @input.extend_forward(repeat) }
  if @distance_at_join.take() is some(distance) { @try_guess(start, distance, add) }

  for stripe in search_block(@input.block, start) {
    invariant @follows(old self)

    @pack_stripe(stripe, add)
  }

  settled = end - max(landmarks_held_back * @index.spacing(), 2 * stripe_size)
  if settled > @covered() { @write_up_to(settled, add) }
}

fn Packer.pack_stripe(edit self, stripe: Stripe, add: fn(Parcel) fails io.Error) {
  claim before Packer.write_copy(packer, repeat, _) { packer.may_copy(repeat, old self) }
  claim if succeeds { @follows(old self) }

  for guess in @visit_landmarks(stripe) {
    invariant @follows(old self)

    if guess.looks_past_copy or guess.at > @covered() { @try_guess(guess.at, guess.distance, add) }
  }
}

// Remembers the stripe's landmarks, and returns the repeats that they hint at, in order.
fn Packer.visit_landmarks(edit self, stripe: Stripe) -> List<Guess> {
  lifetime = max(landmarks_per_bookmark * @index.spacing(), 2 * stripe_size)
  var guesses = List<Guess>()

  // Landmarks inside a copy are remembered too, since a later version of the same data is most
  // like the latest one.
  for landmark in stripe.landmarks { @index.prefetch(landmark) }
  series_at = @trail.follow(@input.block, stripe)
  for i, landmark in stripe.landmarks {
    at = landmark.end
    if @index.exchange(landmark) is some(earlier) {
      guesses.push(Guess { at, distance: at - earlier, looks_past_copy: false })
    }

    // The index may take the series for the landmark that it was just given, at the same place.
    if series_at[i] is some(series) and @index.exchange(series) is some(earlier) and earlier < at {
      guesses.push(Guess { at, distance: at - earlier })
    }

    if @bookmark.visit(landmark, lifetime) is some(earlier) {
      guesses.push(Guess { at, distance: at - earlier })
    }
  }

  if stripe.period is some(period) { guesses.push(Guess { at: stripe.end, distance: period }) }
  guesses
}

// How far the written pieces and the open repeat reach.
fn Packer.covered(self) -> Size { @open?.end else @written }

// Looks for a repeat around `at` whose original is `distance` earlier, and opens it if it's long.
// If the open repeat has `at`, it looks where that ends, since a short repeat can hide a long one.
fn Packer.try_guess(edit self, at: Size, distance: Size, add: fn(Parcel) fails io.Error) {
  claim before Packer.write_copy(packer, repeat, _) { packer.may_copy(repeat, old self) }
  claim if succeeds { @follows(old self) }

  repeat = @input.repeat_around(max(at, @covered()), distance, @covered())
  if repeat.size() >= min_copy_size {
    @write_up_to(repeat.start, add)
    @open = repeat
  }
}

// Writes the open repeat as a copy, and what's after it, as far as `end`, as a remainder.
fn Packer.write_up_to(edit self, end: Size, add: fn(Parcel) fails io.Error) {
  require end >= @covered()
  claim before Packer.write_copy(packer, repeat, _) { packer.may_copy(repeat, old self) }
  claim if succeeds { @follows(old self) and @written == end and @open is none }

  if @open.take() is some(repeat) { @write_copy(repeat, add) }
  if end > @written { @write_remainder(end, add) }
}

fn Packer.write_remainder(edit self, end: Size, add: fn(Parcel) fails io.Error) {
  require @written < end, @open is none
  claim if succeeds { @follows(old self) and @written == end and @open is none }

  piece = Piece.remainder(end - @written)
  @outlet.send(piece.head(), add)
  @input.send(@written, end, edit @outlet, add)
  @written = end
  prove every contents: Contents {
    if @input.files.holds(contents) and (old self).is_from(contents) {
      packed.begins(@outlet.sent, contents, end)
    }
  } by {
    packed.piece_goes_on(old @outlet.sent, contents, old @written, piece)
  }
}

fn Packer.write_copy(edit self, repeat: Repeat, add: fn(Parcel) fails io.Error) {
  spec piece = Piece.repeat(repeat.size(), repeat.distance)
  claim every contents: Contents {
    if succeeds
        and packed.begins(old @outlet.sent, contents, repeat.start)
        and repeat.is_in(contents.joined())
        and repeat.size() > 0 {
      packed.begins(@outlet.sent, contents, repeat.end)
    }
  } by {
    packed.piece_goes_on(old @outlet.sent, contents, repeat.start, piece)
  }

  @outlet.send(Piece.repeat(repeat.size(), repeat.distance).head(), add)
  @written = repeat.end
  @copies += 1
  @copied_bytes += repeat.size()
  from = repeat.start - repeat.distance
  @copied_from_base += (@input.files.base_size - from).clamp(0, repeat.size())
}
