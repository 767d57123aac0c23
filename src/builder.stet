// Builds an index from transcripts, on all cores, in memory that grows only with the vocabulary and
// the pages.
//
// It works in rounds of some megabytes. First the round's pieces are parsed, and their new words
// are numbered in order. Then their readings are dealt into batches, while those words join the
// table that parsers read. Once a segment has all of its batches, its shelves are written and the
// batches are dropped.
import cores
import file_changes { Writer }
import io
import parallel
import ./batches { Batch, Readings }
import ./catalog { BadLine, Catalog }
import ./index { Root, SegmentSize }
import ./lexicon { Keys, Lexicon, TooManyWords }
import ./pages
import ./parts { Part }
import ./saving
import ./shelves
import ./spellings { Spellings }
import ./transcript { Lines, Mistake, Piece }
import ./vocabulary

// Tests make these small. Only the first changes what's written.
pub data Sizes {
  segment: SegmentSize = shelves.max_segment_size,  // In places. The others are in bytes.
  piece: Size = 256 * 1024,
  round: Size = 16 * 1024 * 1024,
}

// In these failures, the source is a position among the paths.
pub data BadTranscript { source: Size, line: Size, mistake: Mistake }
pub data NoManuscript { source: Size }

// A path of none is standard input.
pub fn build(paths: [Path?], to: Path, sizes: Sizes = Sizes {}) -> saving.Saved {
  // Another file may be saved there while this one is written, so the check has to follow that.
  claim if succeeds {
    after Writer.add returned _ { saving.is_safe_to_replace(to) returned true }
  }

  // All of the new file is on the disk before it takes the old one's place.
  claim if succeeds {
    Writer.sync returned _
      and after Writer.add returned _ { Writer.sync returned _ }
      and after Writer.rewrite returned _ { Writer.sync returned _ }
  }

  // From then on it never fails, and it's only called durable once the name has been synced too.
  claim if file_changes.save_by_writer returned _ { succeeds }
  claim if succeeds and result is :durable {
    file_changes.save_by_writer(to) returned _
      and after file_changes.save_by_writer returned _ { io.sync_parent returned _ }
  }

  saving.save(to, (edit out) => {
    var input = Input { round_size: sizes.piece }, progress = Progress {}
    var known = Spellings.new(), shelved = Shelved {}
    while not input.is_finished(paths) {
      saving.while_syncing(edit out, () => {
        while progress.catalog.place_count / sizes.segment == shelved.written
            and not input.is_finished(paths) {
          var pieces = parse_round(edit input, edit progress, known, paths, sizes)
          _ = parallel.both_complete(
            () => progress.lexicon.publish(edit known),
            () => pieces.parallel_each((_, edit piece) => piece.deal(sizes.segment)),
          )

          for piece in take pieces { shelved.add(piece.batches) }
        }
      })

      shelved.write_until(
        edit out,
        progress.catalog.place_count / sizes.segment,
        progress.lexicon.keys.count(),
      )
    }

    known = Spellings.new()  // Its memory is free for the sort.
    Progress { catalog, lexicon, .. } = take progress
    finish(edit out, shelved, lexicon.into_keys(), catalog, sizes.segment).encode()
  })
}

fn parse_round(
  edit input: Input,
  edit progress: Progress,
  known: Spellings,
  paths: [Path?],
  sizes: Sizes,
) -> List<Located> {
  // At first most spellings are new, which is slow until they've been learned. So rounds start
  // small.
  input.budget = input.round_size
  input.round_size = min(2 * input.round_size, sizes.round)
  (progress, input) = cores.fold_stream(
    replace(edit input, Input {}),
    (edit from) => from.next(paths, sizes.piece),
    :in_order,
    replace(edit progress, Progress {}),
    (take chunk) => Parsed {
      piece: transcript.parse(take chunk.lines, known),
      is_last: chunk.is_last,
    },
    (edit so_far, take parsed) => so_far.add(parsed, known),
  )

  progress.pieces.take()
}

// Writes the last segment, and all that comes after it.
fn finish(
  edit out: Writer,
  take unfinished: Shelved,
  keys: Keys,
  catalog: Catalog,
  segment_size: SegmentSize,
) -> Root {
  var shelved = unfinished, sorted = List<vocabulary.Sortable>()
  shelved.write_until(edit out, catalog.place_count.ceil_div(segment_size), keys.count())
  references = parts.seal(shelved.references.flatten()).write(edit out)
  texts = index.write_texts(edit out, keys)
  page_records = pages.write(edit out, catalog.pages, catalog.manuscripts, catalog.place_count)
  saving.while_syncing(edit out, () => {
    sorted = vocabulary.sort(
      keys,
      word => shelved.place_counts[shelves.shelf_of(word)][shelves.row_of(word)],
    )
  })

  Root {
    segment_size,
    place_count: catalog.place_count,
    shelves: references,
    texts,
    pages: page_records,
    levels: vocabulary.write(edit out, keys, sorted),
  }
}

// Every transcript has a last chunk, even if it's empty.
data Chunk { lines: Lines, is_last: Bool }
data Parsed { piece: Piece, is_last: Bool }

type Input {
  opened: Size = 0,  // How many of the paths have been.
  reader: io.Reader? = none,
  round_size: Size = 0,
  budget: Int = 0,  // How many more bytes this round may read.
}

fn Input.is_finished(self, paths: [Path?]) -> Bool { @reader is none and @opened == paths.size }

// Returns about `size` bytes of whole lines, or none at the end of the round.
fn Input.next(edit self, paths: [Path?], size: Size) -> Chunk? {
  while @budget > 0 and not @is_finished(paths) {
    if edit @reader is some(reader) {
      cut = whole_lines_size(edit reader, size)
      taken = cut else reader.buffered().size
      chunk = Chunk { lines: Lines.of(reader.buffered()[..taken]), is_last: cut is none }
      reader.skip(taken)
      @budget -= taken
      if chunk.is_last { @reader = none }
      return chunk
    }

    @reader = io.reader_or_stdin(paths[@opened])
    @opened += 1
  }

  none
}

// Buffers at least one whole line, and returns where the last one ends. If the input ends first, it
// returns none, with all the rest buffered.
fn whole_lines_size(edit reader: io.Reader, size: Size) -> Size? {
  var wanted = size
  while reader.fill(wanted) >= wanted {
    if reader.buffered()[..wanted].find_last('\n') is some(at) { return at + 1 }
    wanted *= 2
  }

  none
}

// A piece's readings, until they're dealt into a batch for each segment that they're in.
data Located { readings: Readings, first_place: Size, batches: List<(Size, Batch)> = [] }

fn Located.deal(edit self, segment_size: SegmentSize) {
  while @readings.places.first() is some(first) {
    place = @first_place + first
    segment = place / segment_size
    end_place = (segment + 1) * segment_size - @first_place
    later = @readings.split_off(@readings.places.partition_point(other => other < end_place))
    @batches.push((segment, batches.deal(replace(edit @readings, later), place % segment_size)))
  }
}

type Progress {
  catalog: Catalog = Catalog.new(),
  lexicon: Lexicon = Lexicon.new(),
  source: Size = 0,            // The one that the next piece is from.
  line_count: Size = 0,        // Of that source.
  pieces: List<Located> = [],  // This round's.
}

fn Progress.add(edit self, take parsed: Parsed, known: Spellings) {
  var piece = take parsed.piece
  source = @source
  first_place = @catalog.place_count
  @catalog.add(piece) catch BadLine(bad) {
    fail BadTranscript { source, line: @line_count + bad.line, mistake: bad.mistake }
  }

  @lexicon.learn(edit piece, known) catch TooManyWords(bad) {
    fail BadTranscript { source, line: @line_count + bad.line, mistake: :too_large }
  }

  @line_count += piece.line_count()
  @keep(take piece.readings, first_place)

  if parsed.is_last {
    if not @catalog.end_transcript() { fail NoManuscript { source } }
    (@source, @line_count) = (source + 1, 0)
  }
}

// A batch costs about as much as this many readings, so those of short transcripts are put
// together.
const few_readings = 2000

fn Progress.keep(edit self, take readings: Readings, first_place: Size) {
  if edit @pieces.last() is some(last) and last.readings.count() + readings.count() < few_readings {
    distance = u32(first_place - last.first_place)
    last.readings.extend(
      readings.words,
      readings.penalties,
      readings.places.map(place => place + distance),
    )
  } else {
    @pieces.push(Located { readings, first_place })
  }
}

// The segments that have been written, and the batches of those that haven't.
type Shelved {
  written: Size = 0,
  waiting: Map<Size, List<Batch>> = Map(),  // By segment.

  // For each shelf, its reference in each segment, and how many places each of its rows has.
  references: List<List<u8>> = List.filled(shelves.count, List<u8>()),
  place_counts: List<List<u32>> = List.filled(shelves.count, List<u32>()),
}

fn Shelved.add(edit self, take dealt: List<(Size, Batch)>) {
  for (segment, batch) in take dealt { @waiting.get_or_insert(segment, []).push(batch) }
}

data EncodedShelf { shelf: Size, sealed: parts.Sealed, row_counts: List<u32> }

fn Shelved.write_until(edit self, edit out: Writer, end_segment: Size, word_count: Size) {
  while @written < end_segment {
    segment = @waiting.swap_remove(@written) else []
    @written += 1

    // The largest go first, so that no core is left with one at the end.
    sizes = List.filled_by(shelves.count, shelf => segment.sum(batch => Int(batch.count_on(shelf))))
    order = sizes.sorted_indexes((a, b) => a > b).filter(shelf => sizes[shelf] > 0)
    (writer, references, place_counts) = cores.fold(
      order,
      :in_order,
      (out.take(), List.filled(shelves.count, Part {}), @place_counts.take()),
      shelf => {
        gathered = batches.gather(segment, shelf, word_count.ceil_div(shelves.count))
        sealed = parts.seal(shelves.encode(gathered.postings))
        EncodedShelf { shelf, sealed, row_counts: take gathered.row_counts }
      },
      (edit done, take encoded) => {
        done.1[encoded.shelf] = encoded.sealed.write(edit done.0)
        add_counts(edit done.2[encoded.shelf], encoded.row_counts)
      },
    )

    out = writer
    @place_counts = place_counts
    for shelf, reference in references { reference.write(edit @references[shelf]) }
  }
}

fn add_counts(edit totals: List<u32>, more: [u32]) {
  totals.grow_to(more.size, 0)
  for row, count in more { totals[row] += count }
}
