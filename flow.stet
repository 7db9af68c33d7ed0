// One flow. Its bucket fills from the meter that its tunnel keeps for its share.

import ./bucket { Bucket }
import ./config { Share }

pub type Flow { internal share: Share, internal bucket: Bucket }
