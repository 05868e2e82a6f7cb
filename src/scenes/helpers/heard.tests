// Sums up what a gallery heard.
import ./galleries { Heard }

pub fn is_copy(heard: Heard) -> Bool { heard.line.starts_with("ANNOUNCE ") }

pub fn release_name(announcement: Heard) -> Text {
  copy announcement.line.words().get(1) else panic("an announcement has a name")
}

pub fn release_names(copies: [Heard]) -> List<Text> { copies.map(each => release_name(each)) }

// The releases that each visit heard of, in order.
pub fn names_heard(heard: [List<Heard>]) -> List<Text> {
  heard.map(copies => release_names(copies).join(" "))
}

// What a visit was sent, with each announcement cut down to a star and its name.
pub fn transcript(heard: [Heard]) -> List<Text> {
  heard.map(each => if is_copy(each) { "*{release_name(each)}" } else { each.line })
}

// The names in the listings that a visit was sent.
pub fn names_listed(heard: [Heard]) -> List<Text> {
  heard.map(each => copy each.line.cut(' ').0).filter(word => word is not "OK" | "ANNOUNCE")
}

// The simulator rounds a wait up to a whole millisecond, and may take another to deliver a line.
pub fn is_on_time(actual: Moment, planned: Moment) -> Bool { planned <= actual < planned + 2ms }
