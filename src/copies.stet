// Who has been sent each release whose window is open. The records say so too, but they're slow to
// read, and lack a round's copies until it has ended and the disk has taken them.
//
// A panic in a method that edits these would end the process.
must only panic explicitly

import tasks
import ./links { LinkId }
import ./protocol { Name }

pub shared port Copies = CopyList {
  start_sending,
  end_sending,
  is_sending,
  add_link,
  end_round,
  add_record,
  forget,
  has_record,
  names,
  sent_to,
}

// Until a round has ended, a copy only counts for the connection that it left on. Otherwise a
// gallery could be measured on a slow connection, and ask on a quick one.
data Recipients {
  galleries: Set<Text> = Set(),
  links: Set<LinkId> = Set(),
  has_record: Bool = false,
}

pub const sending_ended = tasks.Notify.new()

// `is_mid_round` from a round's start until its last copy has left.
pub type CopyList { by_release: Map<Name, Recipients> = Map(), is_mid_round: Bool = false }

// Whether this connection of this gallery may be told of the release.
pub spec fn CopyList.shows(self, name: Name, gallery: Str, link: LinkId) -> Bool {
  @by_release.get(name) is some(recipients)
    and (recipients.galleries.has(gallery) or recipients.links.has(link))
}

pub fn CopyList.new() -> CopyList {
  claim every name: Name, gallery: Text, link: LinkId { not result.shows(name, gallery, link) }

  CopyList {}
}

pub fn CopyList.start_sending(edit self) { @is_mid_round = true }

pub fn CopyList.end_sending(edit self) {
  @is_mid_round = false
  sending_ended.wake_all()
}

pub fn CopyList.is_sending(self) -> Bool { @is_mid_round }

pub fn CopyList.add_link(edit self, name: Name, link: LinkId) {
  claim every each: Name, gallery: Text, id: LinkId {
    @shows(each, gallery, id)
      == ((old self).shows(each, gallery, id) or (each == name and id == link))
  }

  @by_release.get_or_insert(name, Recipients {}).links.add(link)
}

pub fn CopyList.end_round(edit self, name: Name, reached: [Text]) {
  claim every gallery in reached {
    every id: LinkId { @shows(name, gallery, id) }
  }

  claim every each: Name, gallery: Text, id: LinkId {
    if @shows(each, gallery, id) {
      (old self).shows(each, gallery, id) or (each == name and reached.has(gallery))
    }
  }

  edit recipients = @by_release.get_or_insert(name, Recipients {})
  recipients.galleries.extend(reached)
  recipients.links = Set()
}

// Adds the galleries that have a `sent` line. Rounds that end later add their own.
pub fn CopyList.add_record(edit self, name: Name, reached: Set<Text>) {
  claim every each: Name, gallery: Text, id: LinkId {
    @shows(each, gallery, id)
      == ((old self).shows(each, gallery, id) or (each == name and reached.has(gallery)))
  }

  edit recipients = @by_release.get_or_insert(name, Recipients {})
  recipients.galleries.add_all(reached)
  recipients.has_record = true
}

pub fn CopyList.forget(edit self, name: Name) {
  claim every each: Name, gallery: Text, id: LinkId {
    @shows(each, gallery, id) == ((old self).shows(each, gallery, id) and each != name)
  }

  @by_release.swap_remove(name)
}

pub fn CopyList.has_record(self, name: Name) -> Bool { @by_release.get(name)?.has_record == true }

pub fn CopyList.names(self) -> List<Name> { @by_release.keys() }

pub fn CopyList.sent_to(self, gallery: Str, link: LinkId) -> List<Name> {
  claim every name: Name { result.has(name) == @shows(name, gallery, link) }

  var names = List<Name>()
  for name, recipients in @by_release {
    if recipients.galleries.has(gallery) or recipients.links.has(link) { names.push(name) }
  }

  names
}
