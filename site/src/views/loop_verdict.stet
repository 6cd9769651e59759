// Whether a loop is closed, and by how much it misses. The children name it.
import ../rules/loops { Loop }
import ../state/messages
import ./leftover { Leftover }

pub view LoopVerdict(ring: Loop, children: view()) {
  <div class="row">
    children()
    if ring.is_closed {
      <span class="badge success">"Closed"</span>
    } else {
      <span class="badge danger">"Not closed"</span>
    }
  </div>
  <Leftover misfit={ring.misfit}/>
  if ring.bad_joint is some(misfit) { <small>{messages.blame_joint(misfit)}</small> }
}
