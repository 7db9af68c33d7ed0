// One tunnel and its busy flows, for the tests that draw them at random.

import pacer { Pacer, TunnelConfig, TunnelId }
import random
import ./busy { Busy }

pub data Gateway {
  rng: random.Rng,
  pacer: Pacer,
  tunnel: TunnelId,
  run_micros: Int,
  flows: List<Busy> = [],
}

pub fn Gateway.new(rng: random.Rng, config: TunnelConfig, run_micros: Int) -> Gateway {
  var pacer = Pacer()
  tunnel = pacer.add_tunnel(config)
  Gateway { rng, pacer, tunnel, run_micros }
}

pub fn Gateway.share_of(self, busy: Busy) -> Int {
  @pacer.flow_config(busy.flow)?.share else panic("it's there")
}
