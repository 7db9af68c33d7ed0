// The names that five public terms used to have, so that a user's claims that mention them still
// build. The package itself doesn't use them.

part of pacer

pub spec fn keeps_promise(before: Pacer, after: Pacer, id: TunnelId) -> Bool {
  keeps_last_saving(before, after, id)
}

pub spec fn Pacer.has_promised(self, id: TunnelId, flow: FlowId, bytes: Size, due: Int) -> Bool {
  @last_saving_is_for(id, flow, bytes, due)
}

pub spec fn Pacer.is_saving_for(self, id: TunnelId, flow: FlowId) -> Bool {
  @live_saving_is_for(id, flow)
}

pub spec fn Pacer.is_first_in_line(self, id: FlowId, bytes: Size) -> Bool {
  @needs_only_its_saving(id, bytes)
}

pub spec fn Pacer.is_saving(self, id: FlowId, bytes: Size, time: Int) -> Bool {
  @saved_datagram_can_go(id, bytes, time)
}
