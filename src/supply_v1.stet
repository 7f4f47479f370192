// The supply as earlier builds saved it. It's converted as it's read, and used nowhere else.
part of supply

type SupplyV1 {
  recharge_seconds: RechargeSeconds,
  updated: Stamp = Stamp { steady: Moment.epoch(), wall: Moment.epoch() },
  discharge: OngoingOutageV1? = none,
  recharges: List<Recharge> = [],
  origin: OriginV1 = :outage,
  ended: List<Outage> = [],
}
  claim every each in @recharges { each.since <= @updated.steady }
  claim every i in 1..@recharges.size {
    @recharges[i - 1].charge_at(@recharges[i].since) <= @recharges[@recharges.size - 1].charge
  }

pub SupplyV1 is Bytes

data OngoingOutageV1 is Bytes { began: Stamp, charge: Charge, last_ended: Moment? = none }

// What the first of the recharges started from.
type OriginV1 = outage | reading(last_ended: Moment?)

pub OriginV1 is Bytes

// When the last outage ended was kept in one of three places, depending on what had happened since.
fn SupplyV1.last_ended(self) -> Moment? {
  if @discharge is some(outage) {
    // The builds that couldn't lengthen an outage left only the record's dates to go by.
    return outage.last_ended else @ended.last().map(row => {
      outage.began.steady - max(outage.began.wall - (row.began + row.length), 0s)
    })
  }

  match @origin {
    :outage => @recharges.first()?.since
    :reading(last_ended) => last_ended
  }
}
