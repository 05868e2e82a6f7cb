// Who has been sent each release whose window is open. The records say so too, but they're slow to
// read, and lack a round's copies until the disk has taken them.
//
// A panic in a method that edits these would end the process.
must only panic explicitly

import ./protocol { Name }

pub shared port Copies = CopyList { end_round, add_record, forget, has_record, names, sent_to }

data Recipients { galleries: Set<Text> = Set(), has_record: Bool = false }

pub type CopyList { by_release: Map<Name, Recipients> = Map() }

// Whether this gallery may be told of the release.
pub spec fn CopyList.shows(self, name: Name, gallery: Str) -> Bool {
  @by_release.get(name) is some(recipients) and recipients.galleries.has(gallery)
}

pub fn CopyList.new() -> CopyList {
  claim every name: Name, gallery: Text { not result.shows(name, gallery) }

  CopyList {}
}

pub fn CopyList.end_round(edit self, name: Name, reached: [Text]) {
  claim every each: Name, gallery: Text {
    @shows(each, gallery)
      == ((old self).shows(each, gallery) or (each == name and reached.has(gallery)))
  }

  @by_release.get_or_insert(name, Recipients {}).galleries.extend(reached)
}

// Adds the galleries that have a `sent` line. Rounds that end later add their own.
pub fn CopyList.add_record(edit self, name: Name, reached: Set<Text>) {
  claim every each: Name, gallery: Text {
    @shows(each, gallery)
      == ((old self).shows(each, gallery) or (each == name and reached.has(gallery)))
  }

  edit recipients = @by_release.get_or_insert(name, Recipients {})
  recipients.galleries.add_all(reached)
  recipients.has_record = true
}

pub fn CopyList.forget(edit self, name: Name) {
  claim every each: Name, gallery: Text {
    @shows(each, gallery) == ((old self).shows(each, gallery) and each != name)
  }

  @by_release.swap_remove(name)
}

pub fn CopyList.has_record(self, name: Name) -> Bool { @by_release.get(name)?.has_record == true }

pub fn CopyList.names(self) -> List<Name> { @by_release.keys() }

pub fn CopyList.sent_to(self, gallery: Str) -> List<Name> {
  claim every name: Name { result.has(name) == @shows(name, gallery) }

  var names = List<Name>()
  for name, recipients in @by_release {
    if recipients.galleries.has(gallery) { names.push(name) }
  }

  names
}
