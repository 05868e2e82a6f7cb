// The lines that clients send, the reasons for refusing one, and the form of a listing.
import time

pub const max_text_size = 1_000
pub const max_line_size = 2_048

// The name of a release or a gallery.
pub type Name = Text where is_name(it)

// Without control characters, an announcement can't pass for two lines. `parse_announcement` also
// refuses those outside ASCII. They're allowed here so that a saved release with one can be read.
pub type Announcement = Text
  where 1 <= it.size <= max_text_size and it.bytes.all(byte => byte >= ' ' and byte != 0x7f)

fn is_name(text: Str) -> Bool {
  1 <= text.size <= 64
    and text.bytes.all(byte => byte is 'a'..='z' | 'A'..='Z' | '0'..='9' | '-' | '_' | '.')
}

// The client gets "ERR" and the case's name.
pub type Rejection =
  | unknown  // There's no such command for this client.
  | denied   // The token isn't known.
  | busy     // This address has tried too many wrong tokens.
  | name     // The release's name is malformed.
  | time     // The time is malformed.
  | text     // The announcement is empty, is too long, or has a control character or line break.
  | past     // The time has already passed.
  | window   // The window would be open for less than five seconds.
  | exists   // A release already has that name.
  | missing  // No release has that name.
  | late     // The release has been planned or has expired, so it can't be canceled.
  | early    // The release is still scheduled, so it can't be closed.

pub type Opening = now | at(Moment)

// What a publisher may ask.
pub type Request =
  | release(name: Name, opening: Opening, closes: Moment?, text: Announcement)
  | cancel(name: Name)
  | close(name: Name)
  | record(name: Name)
  | galleries

// Returns the token in a connection's first line.
pub fn parse_hello(line: [u8]) -> Str {
  line.utf8()?.strip_prefix("HELLO ") else fail Rejection.unknown
}

pub fn parse_request(line: [u8]) -> Request {
  match line.cut(' ') {
    ("RELEASE", some(arguments)) => parse_release(arguments)
    ("CANCEL", some(name)) => :cancel(parse_name(name))
    ("CLOSE", some(name)) => :close(parse_name(name))
    ("RECORD", some(name)) => :record(parse_name(name))
    ("GALLERIES", none) => :galleries
    else => fail Rejection.unknown
  }
}

fn parse_release(arguments: [u8]) -> Request {
  (name, rest) = arguments.cut(' ')
  (window, text) = (rest else []).cut(' ')
  (opening, closes) = window.cut('/')
  :release(
    parse_name(name),
    parse_opening(opening),
    closes.map(word => parse_time(word)),
    parse_announcement(text else []),
  )
}

fn parse_name(word: [u8]) -> Name {
  Name.of(word.utf8() else fail Rejection.name) else fail Rejection.name
}

fn parse_opening(word: [u8]) -> Opening {
  if word == "now" { :now } else { :at(parse_time(word)) }
}

fn parse_time(word: [u8]) -> Moment { time.parse(word) else fail Rejection.time }

fn parse_announcement(bytes: [u8]) -> Announcement {
  text = bytes.utf8() else fail Rejection.text
  if text.chars.any(char => char is '\u{80}'..='\u{9f}' | '\u{2028}' | '\u{2029}') {
    fail Rejection.text
  }

  Announcement.of(text) else fail Rejection.text
}

pub fn listing(lines: List<Text>) -> Text { (["OK {lines.size}"] + lines).join("\n") }
