// Recognizes what a crash can leave of a line of the results file. That gets removed, so it isn't
// enough for it to be unfinished JSON, which could be the end of some other file.

// Why a scan didn't get to the end of a line.
type Stop = ran_out | differs

type Scan { rest: [u8] }

const digits = ascii_set("0123456789")
const hex_digits = ascii_set("0123456789abcdef")
const short_escapes = ascii_set(`"\bfnrt`)

// Whether these bytes begin a line that's laid out as `Entry.line` does it, with or without its
// nodes, and don't finish it.
pub fn is_cut_off(line: [u8]) -> Bool {
  if line.trim_partial_char().utf8() is none { return false }
  var scan = Scan { rest: line }
  scan.entry() catch stop { return stop is :ran_out }
  false
}

fn Scan.entry(edit self) {
  @literal(`{"source":`)
  @string()
  @literal(`,"destination":`)
  @string()
  @literal(`,"result":"`)
  match @peek() {
    'm' => {
      @literal(`measured","mbits":`)
      @number()
    }
    'f' => @literal(`failed","mbits":null`)
    else => @literal(`timed-out","mbits":null`)
  }

  @literal(`,"waited":`)
  @number()
  @literal(`,"path":`)
  @strings()
  @literal(`,"`)
  if @peek() == 'n' {
    @literal(`nodes":`)
    @strings()
    @literal(`,"`)
  }

  @literal(`detail":`)
  @string()
  @literal(`,"ended":"`)
  for byte in "####-##-##T##:##:##Z".bytes {
    if byte == '#' { @one_of(digits) } else { @literal([byte]) }
  }

  @literal(`"}`)
}

fn Scan.strings(edit self) {
  @literal("[")
  if @peek() != ']' {
    @string()
    while @skips(',') { @string() }
  }

  @literal("]")
}

fn Scan.string(edit self) {
  @literal(`"`)
  while not @skips('"') {
    byte = @next()
    if byte < ' ' { fail Stop.differs }
    if byte != '\\' { continue }
    if @skips('u') {
      for _ in 0..4 { @one_of(hex_digits) }
    } else {
      @one_of(short_escapes)
    }
  }
}

// The prober writes no negative number.
fn Scan.number(edit self) {
  if not @skips('0') { @digit_run() }
  if @skips('.') { @digit_run() }
  if @skips('e') {
    @one_of(ascii_set("+-"))
    @digit_run()
  }
}

fn Scan.digit_run(edit self) {
  @one_of(digits)
  while digits.has(@peek()) { _ = @next() }
}

fn Scan.literal(edit self, expected: [u8]) {
  for byte in expected {
    if @next() != byte { fail Stop.differs }
  }
}

fn Scan.one_of(edit self, allowed: AsciiSet) {
  if not allowed.has(@next()) { fail Stop.differs }
}

fn Scan.skips(edit self, byte: u8) -> Bool {
  if @peek() != byte { return false }
  _ = @next()
  true
}

fn Scan.next(edit self) -> u8 {
  byte = @peek()
  @rest = @rest[1..]
  byte
}

fn Scan.peek(self) -> u8 { @rest.first() else fail Stop.ran_out }
