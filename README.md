# pacer
Paces datagrams from flows that share a tunnel, with token buckets. SPEC.md describes it.
