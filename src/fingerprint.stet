// Tells whether two files hold the same lines, without keeping either in memory.
import sha256 { Sha256 }

// The SHA-256 of a file's lines, each ended by LF. It's the same whether the file ends its lines
// with LF, CR LF or CR, and whether or not it ends the last one.
pub type Fingerprint = [u8; 32]

// Where the bytes so far have stopped. A CR LF may be split between two chunks.
type Position = line_start | after_cr | mid_line

pub type Fingerprinter { hash: Sha256 = Sha256.new(), position: Position = :line_start }

pub fn Fingerprinter.new() -> Fingerprinter { Fingerprinter {} }

pub fn Fingerprinter.add(edit self, chunk: [u8]) {
  last = chunk.last() else return
  var rest = if @position is :after_cr { without_leading_lf(chunk) } else { chunk }
  while rest.find('\r') is some(at) {
    @hash.add(rest[..at])
    @hash.add("\n")
    rest = without_leading_lf(rest[at + 1..])
  }

  @hash.add(rest)
  @position = match last {
    '\n' => :line_start
    '\r' => :after_cr
    else => :mid_line
  }
}

pub fn Fingerprinter.finish(self) -> Fingerprint {
  if @position is :mid_line { @hash.digest_with("\n") } else { @hash.digest() }
}

fn without_leading_lf(bytes: [u8]) -> [u8] { bytes.strip_prefix("\n") else bytes }

pub fn of(contents: [u8]) -> Fingerprint {
  var fingerprinter = Fingerprinter.new()
  fingerprinter.add(contents)
  fingerprinter.finish()
}
