// Splits a log into lines as it's read, so that it needn't fit in memory whichever line ends it
// has. A line ends with a line feed and any carriage returns just before it, or else with a
// carriage return.
pub module

const line_ends = ascii_set("\r\n")

pub type Splitter {
  unfinished: List<u8> = [],  // the start of a line that goes on in the next chunk
  returns: Size = 0,          // how many carriage returns in a row were just read
}

pub fn Splitter.new() -> Splitter { Splitter {} }

// Calls `handle` with each line that this chunk of the log completes, without its line end.
pub inline fn Splitter.add<E>(edit self, chunk: [u8], handle: fn([u8]) fails E) fails E {
  var rest = chunk
  while rest.first() is some(first) {
    // A run's first carriage return has ended a line. What the others mean depends on what follows.
    if @returns > 0 {
      if line_ends.has(first) {
        @returns = if first == '\r' { @returns + 1 } else { 0 }
        rest = rest[1..]
        continue
      }

      for _ in 1..@returns { handle("") }
      @returns = 0
    }

    end = rest.find_in(line_ends) else return @unfinished.extend(rest)
    if @unfinished.is_empty() {
      handle(rest[..end])
    } else {
      @unfinished.extend(rest[..end])
      handle(@unfinished)
      @unfinished.clear()
    }

    if rest[end] == '\r' { @returns = 1 }
    rest = rest[end + 1..]
  }
}

// Calls `handle` with the lines that are left when the log ends. The last needs no line end.
pub fn Splitter.finish<E>(take self, handle: fn([u8]) fails E) fails E {
  for _ in 1..@returns { handle("") }
  if not @unfinished.is_empty() { handle(@unfinished) }
}
