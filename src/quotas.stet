// Limits each party's pace, so that one that has gone wrong leaves time for the others.
import rate_limit { Bucket, BucketLimit }
import ./parties { Party }
import ./refusal { Refusal }

const allowance = BucketLimit { n: 20_000, per: 1s, burst: 20_000 }
const bytes_per_unit = 1024

// Handling a list of devices takes far more work than its size suggests.
const units_per_list = 1000

pub type Quotas { buckets: Map<Party, Bucket> = Map() }

pub fn Quotas.new() -> Quotas { Quotas {} }

pub fn Quotas.charge_for_request(edit self, party: Party, size: Size, now: MonotonicTime)
    fails Refusal {
  @charge(party, 1 + size / bytes_per_unit, now)
}

pub fn Quotas.charge_for_list(edit self, party: Party, now: MonotonicTime) fails Refusal {
  @charge(party, units_per_list, now)
}

fn Quotas.charge(edit self, party: Party, units: Int, now: MonotonicTime) fails Refusal {
  edit bucket = @buckets.get_or_insert_by(party, () => Bucket.full(allowance, now))
  decision = bucket.try_take_many(allowance, now, units) catch _ {
    panic("no datagram costs more than a full allowance")
  }

  if decision is not :allowed { fail :too_fast }
}
