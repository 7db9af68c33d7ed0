// One flow. Its bucket fills from the meter that its tunnel keeps for its share.

import ./bucket { Bucket, Tick }
import ./config { Share }

pub type Flow {
  internal share: Share,
  internal bucket: Bucket,
  // When it last sent any bytes on its tunnel, or else when it arrived there.
  internal last_sent: Tick,
}
