// What the designers have published. Only this module edits it.
import error
import time
import server/store

pub type Name = Text where not it.is_blank() and it.size <= 120, "must have 1 to 120 bytes"

pub data Release { name: Name, date: time.Date }

pub type Catalog {
  // Releases are numbered from 1. Release 0 stands for the time before the game had anything.
  pub readonly releases: store.Table<Int, Release> = store.Table(),
}

pub Catalog is store.Tables

pub fn Catalog.new() -> Catalog { Catalog {} }

pub fn Catalog.latest_release(self) -> Size { @releases.size() }

// Adds the next release, and returns its number.
pub fn Catalog.publish(edit self, release: Release) -> Int {
  if @releases.get(@latest_release()) is some(previous) and release.date < previous.date {
    refusal = error.conflict("is before the latest release", code: "out_of_order")
    fail error.with_field(refusal, "date")
  }

  number = @latest_release() + 1
  @releases.insert(number, release)
  number
}
