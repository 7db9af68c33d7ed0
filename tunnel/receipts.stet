// How a tunnel takes back the last datagram that it admitted. receipt.stet says what it remembers.

part of tunnel

// Takes back the last datagram that was admitted here, if it was this flow's.
internal fn Tunnel.take_back(edit self, flow: Id<Flow>, now: Tick) -> Receipt? {
  proved require @is_valid_at(now)

  receipt = try @receipt_of(flow)
  @receipt = none
  @bucket.refund(receipt.tunnel, @meter.reading(now))
  receipt
}

internal fn Tunnel.receipt_of(self, flow: Id<Flow>) -> Receipt? {
  if @receipt?.flow == flow { @receipt } else { none }
}
