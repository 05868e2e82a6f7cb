// The galleries' open connections. These aren't saved.
//
// A panic in a method that edits them would end the process.
must only panic explicitly

import net
import ./delay { Milliseconds }

const max_links_per_gallery = 4

// Counts from 1, in the order that connections sign in.
pub type LinkId = Int

pub data Link {
  id: LinkId,
  gallery: Text,
  socket: net.ConnId,
  delay: Milliseconds = 0,
  is_measured: Bool = false,
  is_backed_up: Bool = false,  // The rest of a listing is waiting for room.
}

// Each operation is the Registry's method of the same name. A port that's made from a list of
// methods would lose their claims, which the proofs of gallery.stet and sender.stet need.
pub port Links {
  join(gallery: Str, socket: net.ConnId) -> Membership?
    claim if result is some(member) { member.gallery == gallery }

  leave(gallery: Str, id: LinkId)
  set_delay(gallery: Str, id: LinkId, delay: Milliseconds)
  set_backed_up(gallery: Str, id: LinkId, is_backed_up: Bool)
  newest_id() -> LinkId

  of(gallery: Str) -> List<Link>
    claim every link in result { link.gallery == gallery }

  newer_than(id: LinkId) -> List<Link>
    claim every link in result { link.id > id }
}

pub shared type SharedRegistry { registry: Registry }

pub fn SharedRegistry.new() -> SharedRegistry { SharedRegistry { registry: Registry {} } }

pub SharedRegistry is Links {
  fn join(edit self, gallery: Str, socket: net.ConnId) -> Membership? {
    @registry.join(gallery, socket)
  }

  fn leave(edit self, gallery: Str, id: LinkId) { @registry.leave(gallery, id) }

  fn set_delay(edit self, gallery: Str, id: LinkId, delay: Milliseconds) {
    @registry.set_delay(gallery, id, delay)
  }

  fn set_backed_up(edit self, gallery: Str, id: LinkId, is_backed_up: Bool) {
    @registry.set_backed_up(gallery, id, is_backed_up)
  }

  fn newest_id(self) -> LinkId { @registry.newest_id() }
  fn of(self, gallery: Str) -> List<Link> { @registry.of(gallery) }
  fn newer_than(self, id: LinkId) -> List<Link> { @registry.newer_than(id) }
}

pub type Registry { by_gallery: Map<Text, List<Link>> = Map(), last_id: LinkId = 0 }
  // A link is filed under its own gallery, and one that joins later has a larger id.
  claim every gallery, links in @by_gallery {
    every link in links { link.gallery == gallery and link.id <= @last_id }
  }

// However a connection ends, even in a panic, its Membership is dropped, and that removes its link.
pub unique type Membership { pub readonly gallery: Text, pub readonly id: LinkId }
  cleanup Links.leave(gallery, id)

// Returns none if the gallery has too many connections already.
pub fn Registry.join(edit self, gallery: Str, socket: net.ConnId) -> Membership? {
  // A new connection has no delay, and is newer than any that a plan has counted.
  claim (result is not none) == ((old self).of(gallery).size < 4)
  claim if result is some(member) {
    member.gallery == gallery
      and member.id > (old self).newest_id()
      and @of(gallery)
        == (old self).of(gallery) + [Link { id: member.id, gallery, socket, delay: 0 }]
  }

  claim @newest_id() >= (old self).newest_id()
  claim every other: Text {
    if other != gallery or result is none { @of(other) == (old self).of(other) }
  }

  edit links = @by_gallery.get_or_insert(gallery, [])
  if links.size >= max_links_per_gallery { return none }
  @last_id = @last_id.checked_add(1) else panic("there can't have been 2^63 connections")
  links.push(Link { id: @last_id, gallery, socket })
  Membership { gallery, id: @last_id }
}

pub fn Registry.leave(edit self, gallery: Str, id: LinkId) {
  // Only that connection is forgotten, and its id isn't used again.
  claim @of(gallery) == (old self).of(gallery).filter(link => link.id != id)
  claim every other: Text {
    if other != gallery { @of(other) == (old self).of(other) }
  }

  claim @newest_id() == (old self).newest_id()

  if edit @by_gallery.get(gallery) is some(links) { links.retain(link => link.id != id) }
}

pub fn Registry.set_delay(edit self, gallery: Str, id: LinkId, delay: Milliseconds) {
  claim if (old self).of(gallery).any(link => link.id == id) {
    @of(gallery).any(link => link.id == id and link.delay == delay and link.is_measured)
  }

  // One connection's answers can't change another's delay.
  claim @of(gallery).size == (old self).of(gallery).size
  claim every i, was in (old self).of(gallery) {
    @of(gallery)[i] == was
      or (was.id == id and @of(gallery)[i] == Link { ..was, delay, is_measured: true })
  }

  claim every other: Text {
    if other != gallery { @of(other) == (old self).of(other) }
  }

  claim @newest_id() == (old self).newest_id()

  edit links = @by_gallery.get(gallery) else return
  edit link = links.first_where(each => each.id == id) else return
  link.delay = delay
  link.is_measured = true
}

pub fn Registry.set_backed_up(edit self, gallery: Str, id: LinkId, is_backed_up: Bool) {
  // Nothing else changes, so asking can't alter a delay.
  claim @of(gallery).size == (old self).of(gallery).size
  claim every i, was in (old self).of(gallery) {
    @of(gallery)[i] == was or (was.id == id and @of(gallery)[i] == Link { ..was, is_backed_up })
  }

  claim every other: Text {
    if other != gallery { @of(other) == (old self).of(other) }
  }

  claim @newest_id() == (old self).newest_id()

  edit links = @by_gallery.get(gallery) else return
  edit link = links.first_where(each => each.id == id) else return
  link.is_backed_up = is_backed_up
}

// A gallery's connections, oldest first.
pub fn Registry.of(self, gallery: Str) -> List<Link> {
  claim every link in result { link.gallery == gallery and link.id <= @newest_id() }

  @by_gallery.get(gallery) else []
}

pub fn Registry.newest_id(self) -> LinkId { @last_id }

// The connections that signed in after this one, oldest first.
pub fn Registry.newer_than(self, id: LinkId) -> List<Link> {
  claim every link in result { link.id > id and @of(link.gallery).has(link) }
  claim every _, links in @by_gallery {
    every link in links {
      if link.id > id { result.has(link) }
    }
  }

  var newer = List<Link>()
  for _, links in @by_gallery { newer.append(links.filter(link => link.id > id)) }
  newer.sorted_by(link => link.id)
}

// Writes to a gallery without waiting, so that one that has stopped reading can't delay the others.
// If the system has no room for the whole line, this closes the connection and returns false.
pub fn write_line(socket: net.Conn, line: Str) -> Bool {
  bytes = "{line}\n"
  if Net.write_some(socket, bytes) is :sent(count) and count == bytes.size { return true }
  Net.close(socket)
  false
}
