// Which scale this tab's keys play.
import ../rules/choices { Source }
import ../rules/names { Name }
import ../rules/shelf { Named }
import ./arrival
import ./latest
import ./library

pub var current = arrival.first_choice()

pub live chosen: Named? = match @current.source {
  :latest => latest.captured.map(scale => Named { name: Name(scale.voice.name()), scale })
  :kept(id) => library.find(id).map(entry => Named { name: entry.name, scale: entry.scale })
  :linked => @current.linked
}

pub live scale = @chosen?.scale

pub fn choose(next: Source) { @current.source = next }

// Another page in this tab may have made a choice, or opened a link, since this one did.
pub fn recall() { @current = arrival.last_choice() else @current }

pub fn leave(id: Str) {
  if @current.source == :kept(id) { choose(:latest) }
}

// The chosen scale isn't listed if another page has removed it, but nor is it if another has just
// kept it. Then it soon will be, which ends this task.
task leave_removed_scale {
  run while @current.source is :kept(id) and library.is_read and library.find(id) is none
  restart on @current.source

  while not await library.has_gone(id) { await sleep(1s) }
  leave(id)
}
