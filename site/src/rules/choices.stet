// Which scale a tab plays, and the one that a link brought to it.
import json { Json }
import ./shelf { Named }

pub type Source = latest | kept(id: Text) | linked
pub Source is Json

pub data Choice { source: Source = :latest, linked: Named? = none }
pub Choice is Json

// Any link takes the last one's scale away, even if it offers none of its own.
pub fn Choice.after_link(self, offered: Named?) -> Choice {
  claim result.linked == offered and (result.source == :linked) == (offered is not none)
  claim if offered is none and @source != :linked { result.source == @source }

  if offered is not none { return Choice { source: :linked, linked: offered } }
  Choice { source: if @source == :linked { :latest } else { @source } }
}
