// What has to be remembered of a datagram, so that it can be given back.
//
// Only the last one that a tunnel admitted can be, so each tunnel keeps one receipt and the many
// flows stay small.

import idmap { Id }
import ./bucket { Credit, credit_for }
import ./flow { Flow }
import ./tunnel { Tunnel }

// The credits are the most that can go back into each bucket. New settings first cut them down to
// what fits, or a larger burst would leave a bucket with more than if it had never been charged.
pub data Receipt { flow: Id<Flow>, bytes: Size, tunnel: Credit, own: Credit, peak: Credit }
  where max(tunnel, max(own, peak)) <= credit_for(bytes)

// Where the receipt for a flow's last datagram is, unless a later one has taken its place there.
pub type Whereabouts =
  | nowhere
  | own_tunnel
  // The flow has moved since, even if it has come back. Its buckets aren't those that were charged.
  | left_on(Id<Tunnel>)
  // The tunnel that it was left on has been removed, and all that remains is the datagram's size.
  | stranded(Size)
