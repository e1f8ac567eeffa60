// Sorts the suffixes of a file in linear time, however much it repeats itself. This is induced
// sorting, or SA-IS, from "Two Efficient Algorithms for Linear Time Suffix Array Construction" by
// Nong, Zhang and Chan.
//
// A suffix is *rising* if it sorts before the one that starts a symbol later, and otherwise
// *falling*. A *valley* is a rising suffix that comes just after a falling one. The paper calls
// these S, L and LMS. Once the valleys are in order, two passes put all the others in place.

// Returns where each suffix starts, from the least to the greatest.
pub fn sort_suffixes(file: [u8]) -> List<Size> {
  claim every start in result { start < file.size }

  sort(file.map(byte => Size(byte)), 256)
}

fn sort(text: [Size], alphabet_size: Size) -> List<Size> {
  proved require are_below(text, alphabet_size)
  claim are_below(result, text.size)

  if text.is_empty() { return [] }
  is_rising = find_rising(text)
  var valleys = List<Size>()
  for start in 0..text.size {
    if is_valley(is_rising, start) { valleys.push(start) }
  }

  // This sorts the valleys only by their pieces, each of which runs to the next valley.
  edges = bucket_edges(text, alphabet_size)
  by_piece = induce(text, is_rising, edges, valleys).filter(start => is_valley(is_rising, start))
  (ranks, rank_count) = rank_pieces(text, is_rising, by_piece)
  if rank_count == valleys.size { return induce(text, is_rising, edges, by_piece) }

  // Ties are broken by sorting a text with one symbol for each piece, which is at most half as
  // long.
  order = sort(valleys.map(start => ranks[start / 2]), rank_count + 1)
  induce(text, is_rising, edges, order.map(index => valleys[index]))
}

// The last suffix is falling, since only the empty one follows it.
fn find_rising(text: [Size]) -> List<Bool> {
  claim result.size == text.size

  var is_rising = List.filled(text.size, false)
  for i in reverse 1..text.size {
    is_rising[i - 1] = text[i - 1] < text[i] or (text[i - 1] == text[i] and is_rising[i])
  }

  is_rising
}

fn is_valley(is_rising: [Bool], start: Size) -> Bool {
  0 < start < is_rising.size and is_rising[start] and not is_rising[start - 1]
}

// The suffixes that begin with a symbol are its *bucket*, which is `starts[symbol]..ends[symbol]`
// of the sorted order.
data Edges { starts: List<Size>, ends: List<Size> }

fn bucket_edges(text: [Size], alphabet_size: Size) -> Edges {
  proved require are_below(text, alphabet_size)
  claim result.starts.size == alphabet_size and result.ends.size == alphabet_size

  var counts = List.filled(alphabet_size, Size(0))
  for i, symbol in text {
    invariant counts.sum() == i

    counts[symbol] += 1
  }

  var edges = Edges { starts: [], ends: [] }, total: Size = 0
  for symbol, count in counts {
    invariant total == counts[..symbol].sum()

    edges.starts.push(total)
    total += count
    edges.ends.push(total)
  }

  edges
}

// Works out the order of all the suffixes from that of the valleys.
fn induce(text: [Size], is_rising: [Bool], edges: Edges, valleys: [Size]) -> List<Size> {
  proved require is_rising.size == text.size > 0, edges.starts.size == edges.ends.size
  proved require are_below(text, edges.starts.size), are_below(valleys, text.size)
  claim are_below(result, text.size)

  // An empty slot holds 0. Nothing comes before that suffix, so the passes skip it.
  var order = List.filled(text.size, Size(0)), ends = copy edges.ends
  for start in reverse valleys { put_last(edit order, edit ends[text[start]], start) }

  var starts = copy edges.starts
  put_first(edit order, edit starts[text[text.size - 1]], text.size - 1)
  for i in 0..text.size {
    start = order[i] - 1
    if start >= 0 and not is_rising[start] {
      put_first(edit order, edit starts[text[start]], start)
    }
  }

  ends = copy edges.ends
  for i in reverse 0..text.size {
    start = order[i] - 1
    if start >= 0 and is_rising[start] { put_last(edit order, edit ends[text[start]], start) }
  }

  order
}

fn put_first(edit order: [Size], edit bucket_start: Size, start: Size) {
  if bucket_start >= order.size { panic("a bucket has room for each of its suffixes") }
  order[bucket_start] = start
  bucket_start += 1
}

fn put_last(edit order: [Size], edit bucket_end: Size, start: Size) {
  if not 0 < bucket_end <= order.size { panic("a bucket has room for each of its suffixes") }
  bucket_end -= 1
  order[bucket_end] = start
}

// Numbers the pieces from 1, giving equal neighbors one number, and says how many numbers it
// used. No two valleys are adjacent, so each one's number is kept at half its start.
fn rank_pieces(text: [Size], is_rising: [Bool], by_piece: [Size]) -> (List<Size>, Size) {
  proved require are_below(by_piece, text.size)
  claim result.0.size == text.size / 2 + 1 and are_below(result.0, result.1 + 1)

  var ranks = List.filled(text.size / 2 + 1, Size(0)), count: Size = 0, previous = text[..0]
  for start in by_piece {
    var end = start + 1
    while end < text.size and not is_valley(is_rising, end) { end += 1 }
    if count == 0 or text[start..end] != previous { count += 1 }
    ranks[start / 2] = count
    previous = text[start..end]
  }

  (ranks, count)
}

spec fn are_below(numbers: [Size], limit: Int) -> Bool {
  every number in numbers { number < limit }
}
