// Which scale this tab's keys play.
import json { Json }
import ../rules/names { Name }
import ../rules/shelf { Named }
import ./arrival
import ./keys
import ./library

pub type Source = latest | kept(id: Text)
pub Source is Json

pub var source = arrival.last_source()

pub live chosen: Named? = match @source {
  :latest => keys.captured.map(scale => Named { name: Name(scale.voice.name()), scale })
  :kept(id) => library.find(id).map(entry => Named { name: entry.name, scale: entry.scale })
}

pub live scale = @chosen?.scale

pub fn choose(next: Source) { @source = next }

// Another page in this tab may have made a choice since this one did.
pub fn recall() { @source = arrival.last_source() }

task leave_removed_scale {
  run while @source is :kept(id) and library.is_read and library.find(id) is none

  @source = :latest
}
